// A fake folder of config files. A test that says `with layers` gets an empty disk in memory, so
// the code under test can open its root as it does in production.
//
//     test "the port comes from the host's file" with layers {
//       layers.fake_folder("config", [("web1.conf", "port = 8081")])
//       var loader = layers.Loader.new(grants.readable("./config"))
//       …
//     }
import system { FakeDisk }

with Fs, Disk, FileInfo, FileControl = FakeDisk.new()

// Puts each (name, contents) in `folder` on the fake disk, and replaces any file with that name.
// A name is spelled as by `system.decode_file_name`.
pub fn fake_folder(folder: Str, files: [(Str, Str)]) {
  for (name, contents) in files { Fs.write_file("{folder}/{name}", contents.bytes) }
}
