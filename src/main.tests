// The ways to start a scene, which runs the real server on a simulated network, disk and clock. The
// scenes are in scenes/, with a file for each subject, and their other helpers in scenes/support/.
import server/scenarios { start }

pub fn with_server(scene: fn()) {
  scenarios.run(main, settings: ["OFFICE_NAME=office", "OFFICE_PASSWORD=office password"], scene)
}

// Starts on the data that an earlier build left, which has its own accounts.
pub fn with_journal(journal: [u8], scene: fn()) {
  scenarios.run(main, files: [("data/state.1", journal)], scene)
}

// Starts with an office account that's made as builds did before `State.office_ids`.
pub fn with_unrecorded_office(name: Str, scene: fn()) {
  scenarios.run(
    main_with_unrecorded_office,
    settings: ["UNRECORDED_NAME={name}", "UNRECORDED_PASSWORD={name} password"],
    scene,
  )
}

// Adds another such account, in a scene that began with one.
pub fn restart_with_unrecorded_office(name: Str) {
  start(["UNRECORDED_NAME={name}", "UNRECORDED_PASSWORD={name} password"])
}

fn main_with_unrecorded_office() -> u8 {
  {
    with saved_state.Store = database.open(store_options) {
      members.add_admin_from_env("UNRECORDED_NAME", "UNRECORDED_PASSWORD", database, office_role)
    }
  } catch _ {
    return 1
  }

  main()
}
