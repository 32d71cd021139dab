// Starts the server on data that was saved before there were reinstatements. The release at commit
// ec2769d wrote the files in before_reinstatements/. There, Ann has five services, and none has an
// obstacle:
// - by-figure, revised-before and revised-after were reopened by a figure for db. The second was
//   revised before its probation, and the third was given a higher promise after its reopening.
// - by-needs was reopened by a new need.
// - accepted, which was revised before its probation, is still accepted on cache.
import ./support/api { is_refused, reinstate, report, set_figure, sign_in }
import ./support/harness { check, kill, restore, start }

const earlier_files = embed "before_reinstatements/"

fn main() {
  restore(earlier_files)
  server = start("128M")
  (root, ann) = (sign_in("/login", "root"), sign_in("/login", "ann"))
  details = report(ann, "accepted").at("status_details").json().text()
  check(details == `{"by":"root","at":"2027-01-08T21:54:48.265Z"}`, "an acceptance reads as it did")

  for service in ["by-figure", "revised-before", "by-needs"] {
    reinstate(root, service)
    check(report(ann, service).at("status").text() == "accepted", "{service} is reinstated")
  }

  check(report(ann, "revised-after").at("is_ready").bool(), "the revised service has no obstacle")
  check(is_refused(() => reinstate(root, "revised-after")), "its new promise is refused")

  check(set_figure(ann, "cache", 9.99).reopened == ["accepted"], "an older acceptance is reopened")
  _ = set_figure(ann, "cache", 99.9)
  reinstate(root, "accepted")
  kill(server)
}
