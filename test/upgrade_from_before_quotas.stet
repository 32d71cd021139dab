// Starts the server on data that was saved before there were quotas, places, needs or a rule on
// reasons. The release at commit e66a93d wrote the files in before_quotas/. There, Ann has 301
// services on her component `power`, each tolerated for the reason "...". s0 to s248 are accepted,
// and the rest are at the end of their probations.
import json
import web
import /src/model { Group }
import ./support/api {
  NewService, begin_probation, is_refused, list_needs, provide, reinstate, report, set_figure,
  sign_in, submit_and_tolerate, take_over,
}
import ./support/harness { check, kill, restore, start }
import ./support/largest { reopen_all }

const earlier_files = embed "before_quotas/"

fn main() {
  restore(earlier_files)
  server = start("128M")
  (root, ann) = (sign_in("/login", "root"), sign_in("/login", "ann"))
  ruling = report(ann, "s0").at("weak_points").item(0).at("ruling").tree()
  check(ruling.at("reason").text() == "...", "an older reason is shown")

  power = json.parse(ann.request("/components/power", web.Request {}).body)
  check(power.at("needs").json().text() == "[]", "an older component has no needs")
  check(power.at("needs_listed").json().text() == "null", "nobody has listed them")

  // Her older services use none of Ann's quota, but they do hold places.
  new = NewService { name: "new", promise_percent: 99, model: Group { components: ["power"] } }
  submit_and_tolerate(ann, root, new)
  check(is_refused(() => begin_probation(root, "new")), "no new probation begins")

  check(not is_refused(() => take_over(root, "s300")), "the 250th service is accepted")
  check(is_refused(() => take_over(root, "s299")), "the 251st isn't")
  reopen_all(ann, "power", 99.5)
  check(not is_refused(() => begin_probation(root, "new")), "that frees places")

  // An older service can be reinstated.
  _ = set_figure(ann, "power", 99.9)
  reinstate(root, "s1")

  // Older services follow needs like any other.
  provide(ann, ["grid"], 90)
  listed = list_needs(ann, "power", ["grid"])
  check(listed.reopened == ["s1"], "only the reinstated service is left to reopen")
  for service in ["s0", "s299"] {
    check(report(ann, service).at("availability_percent").float() == 89.91, "a report counts grid")
  }

  kill(server)
}
