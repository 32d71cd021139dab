// Starts and stops the built server for a script, and says how a script fails. PROGRAM is the
// server's path.
import exec
import gzip
import io
import settings

pub const password = "a long password"     // Every member has this one.
pub const enough_memory: Setting = "512M"  // README.md says that this is enough.

// Starts the server, and waits until it says that it's ready.
pub fn start(memory: Setting) -> exec.Child {
  program = settings.program("PROGRAM") else panic("PROGRAM isn't set")
  variables: List<exec.EnvVar> = [
    exec.EnvVar { name: "ADMIN_NAME", value: "root" },
    exec.EnvVar { name: "ADMIN_PASSWORD", value: password },
    exec.EnvVar { name: "PROBATION", value: "0" },
    exec.EnvVar { name: "STET_MEMORY", value: memory },
  ]

  options = exec.Start {
    output: :pipe,
    error: :inherit,
    settings: variables,
    overrides: exec.any_environment(),
  }

  :started(server) = exec.start(program, options) else panic("the server didn't start")
  if Exec.stream(server, :output)?.next() is none { panic("the server didn't start") }
  server
}

pub fn kill(take server: exec.Child) { _ = exec.stop(server, :kill, 0s) }

// Fills the data folder with gzipped files that an earlier release saved.
pub fn restore(files: [(Str, [u8])]) {
  io.make_folders("data")
  for (name, bytes) in files {
    io.save("data/{name.trim_suffix(".gz")}", gzip.decompress(bytes))
  }
}

pub fn check(holds: Bool, what: Str) {
  if not holds { panic("expected that {what}") }
}
