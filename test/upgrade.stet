// Starts the server on data that was saved before there were quotas, places, needs or a rule on
// reasons. The release at commit e66a93d wrote the files in earlier/. There, Ann has 301 services
// on her component `power`, each tolerated for the reason "...". s0 to s248 are accepted, and the
// rest are at the end of their probations.
import exec
import json
import web
import ./run {
  Confirmation, Group, NewService, check, is_refused, provide, put, reinstate, report, restore,
  set_figure, sign_in, start,
}

const earlier_files = embed "earlier/"

fn main() {
  restore(earlier_files)
  var server = start("128M")
  (root, ann) = (sign_in("/login", "root"), sign_in("/login", "ann"))
  ruling = report(ann, "s0").at("weak_points").item(0).at("ruling").tree()
  check(ruling.at("reason").text() == "...", "an older reason is shown")

  power = json.parse(ann.request("/components/power", web.Request {}).body)
  check(power.at("needs").json().text() == "[]", "an older component has no needs")
  check(power.at("needs_listed").json().text() == "null", "nobody has listed them")

  // Her older services use none of Ann's quota, but they do hold places.
  new = NewService { name: "new", promise_percent: 99, model: Group { components: ["power"] } }
  _ = ann.post("/services", :json(json.encode_deep(new)))
  _ = put(root, "/services/new/rulings/power", `{"revision":1,"verdict":"tolerated","reason":"ok"}`)
  check(is_refused(root, "new", "probation", :json(`{"revision":1}`)), "no new probation begins")

  check(not is_refused(root, "s300", "acceptance"), "the 250th service is accepted")
  check(is_refused(root, "s299", "acceptance"), "the 251st isn't")
  check(set_figure(ann, "power", 99.5).reopened.size == 250, "a lower figure reopens all 250")
  check(not is_refused(root, "new", "probation", :json(`{"revision":1}`)), "that frees places")

  // An older service can be reinstated.
  _ = set_figure(ann, "power", 99.9)
  reinstate(root, "s1")

  // Older services follow needs like any other.
  provide(ann, ["grid"], 90)
  listed = json.decode<Confirmation>(put(ann, "/components/power/needs", `{"needs":["grid"]}`))
  check(listed.reopened == ["s1"], "only the reinstated service is left to reopen")
  for service in ["s0", "s299"] {
    check(report(ann, service).at("availability_percent").float() == 89.91, "a report counts grid")
  }

  _ = exec.stop(server, :kill, 0s)
}
