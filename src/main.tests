// The command's tests are in command/, with a file for each subject. They reach `main`, which is
// private, through this.
import server/scenarios

pub fn with_files(files: [(Str, [u8])], scene: fn()) {
  scenarios.run(main, autostart: false, files: files, scene)
}
