# layers
This Stet package loads a program's settings from layered config files, such as a base file, one for each
environment and one for each host. It follows a top file's includes in order, and later lines override earlier
ones. Includes can't leave a root folder that you choose. Every value remembers its file and line, and all that it
overrode, so an operator can find out why it is what it is.

## Loading a config
Make a program and add the package, where PATH/TO/layers is the folder that this README is in:

    stet new app tool empty
    cd app
    stet add PATH/TO/layers acme/layers

In package.stet, add the line `may read ./config` to the `limits` block, and `may use files.read` below the
package's entry. Indent each by two spaces. The package can only read the folders and files that you hand it.

Then write these four files.

`config/base.conf`:
```
port = 80
admins = [root]
```

`config/env/prod.conf`:
```
include ../base.conf
port = 8080
```

`config/hosts/web1.conf`:
```
include ../env/prod.conf
port = 8081
admins += [ann, bo]
```

`src/main.stet`:
```stet
import acme/layers
import grants

fn load_config() -> layers.Config {
  var loader = layers.Loader.new(grants.readable("./config"))
  loader.load("hosts/web1.conf")
}

fn main() {
  config = load_config()
  Console.print("listening on {config.int("port")}")
  Console.print("admins: {config.list("admins").join(", ")}")
  Console.print(config.explain("port"))
}
```

`stet run` prints:
```
listening on 8081
admins: root, ann, bo
port = 8081
  base.conf:1 set it to 80 (included by hosts/web1.conf:1 -> env/prod.conf:1)
  env/prod.conf:2 set it to 8080 (included by hosts/web1.conf:1)
  hosts/web1.conf:2 set it to 8081
```

**If your program's limits say `including`, as a new server's do, a link can lead out of the root.** Read
[If your limits say `including`](#if-your-limits-say-including) before you ship. NOTES.md has the finer rules that
this page leaves out.

## The calls
| Call | What it does |
|-|-|
| `layers.Loader.new(root, refuse_links: false)` | It makes a loader for the folder `root`. |
| `loader.load(top, depth_limit: 16, size_limit: 4_000_000)` | It loads the file `top`, which is named from the root. |
| `config.text(key)`, `int`, `bool`, `list` | Each returns the key's value, or fails if it isn't set or has another type. |
| `config.keys()` | It lists the keys, in the order in which they were first set. |
| `config.get(key)` | It returns the key's `Setting`, if any, which has a `value`, an `origin()` and a `history`. For a list, `items()` gives each item's own origin. |
| `config.explain(key)` | It describes each line that set or extended the key. **It shows values, even secret ones.** |
| `config.sources` | It lists what the load picked up. Each `Source` has a `kind`, a `name` from the root and a `chain()` of includes. |
| `config.explain_sources()` | It describes each source on one line, and shows no values. |

A source is a file that was read (`:read`), an optional file that was absent (`:absent`), a pattern that matched
nothing (`:unmatched`) or a file that was skipped (`:skipped`). They come in the order in which they were met.

A call fails with a `layers.Error`, which has a `problem` to match on, and the `chain` of includes that led to it.
It never holds a value. As text, it looks like this:

    top.conf:1 -> a.conf:2 -> b.conf:1: include cycle: a.conf:2 -> b.conf:1 -> a.conf

demo/main.stet is a program that explains any config. To try it, run these in the package's own folder:

    stet build demo/main.stet -o tmp/why
    tmp/why demo/config hosts/web1.conf port admins
    tmp/why demo/config hosts/web1.conf --sources

## Writing config files
```
include ../base.conf     # as if its lines were here, so the lines below override it
port = 8081
motto = "a # in quotes"
log.sinks = [syslog]     # replaces the list
admins += [ann, bo]      # extends the list, or starts it
```
Files are UTF-8, with one statement on each line. A `#` starts a comment, unless it's in a quoted text or inside a
word, as in a URL. A value is a text or a list of texts. A key is made of ASCII letters, digits, `_`, `-` and `.`.
It can't end in `-`, or be `include`, `include_if_exists` or `include_once`.

### Quotes
- Quote a text that's empty, starts with `[` or `"`, has blanks at an end, would start a comment, or is a list's
  item with `,` or `]` in it. Inside quotes, the escapes are `\"`, `\\`, `\n` and `\t`.
- Also quote a value that starts with `+` or `-`, any blanks and then `[`. The typos `admins =+ [cy]` and
  `admins-= [bo]` are both malformed lines. To remove an item, set the list again without it.
- A `"` only quotes a text that starts with it, so `notify = send --to "ops #2"` has to be written
  `notify = "send --to \"ops #2\""`. Without those outer quotes, the line is malformed.
- A `'` quotes nothing, even in a path. So `include_if_exists 'a.conf'` looks for a name that has two of them.

### Includes
- An include's path starts in the folder of the file that has it. It may use `..` and links, as long as they stay
  in the root.
- A path is resolved by its text, before any link is followed. So a file that's reached by a link has the link's
  name, and includes from the link's folder. If app.conf is a link to rel/v2/app.conf, its `include db.conf` reads
  the root's db.conf. Likewise, `..` after a linked folder goes back to where the link is.
- **A file that's included twice counts twice, which can undo an override.** It sets its keys and extends its lists
  again. If a host includes an environment and then a role, and both include the base, the base's values replace
  the environment's. So have both ask for it with `include_once`.

### Drop-in folders and optional files
```
include conf.d/*.conf
include_if_exists hosts/web1.conf
include_if_exists extra/*.conf
```
- In an include's path, quoted or not, each `*` stands for any run of characters, or none. It can only be in the
  last part. Nothing else is special, and case matters. A name that starts with `.` only matches if that part does
  too. The top file's name is never a pattern.
- The matches are included in the byte order of their names, so 10-db.conf comes before 9-web.conf. Each is
  included as if that line named it, so one that's a folder or a broken link is an error.
- Having no match is fine, but a folder that's missing or can't be listed is an error.
- `include_if_exists` does nothing if the file, or the pattern's folder, is absent. That means that nothing has its
  name, or that of a folder on the way. Any other fault is still an error, such as a broken link on the way or a
  name outside the root.

### A file that several others share
```
include_once ../common.conf
include_once shared/*.conf
```
- `include_once` skips a file that this load has already read, by any kind of include. A link or a hard link to
  a file counts as that file, and a copy doesn't. A name that's missing or outside the root is still an error.
- **A file that's still being read is a cycle, and isn't skipped.** So two files can't `include_once` each other,
  and a file can't use a pattern that matches itself.
- A later `include` or `include_if_exists` still reads the file again, and each load starts afresh.

## Staying in the root
### If your limits say `including`
The root's handle refuses a link that leaves the root, with one exception. If the root is in a place that your
program's limits list with `including`, the handle follows a link into the included folders:

    may edit data including $MORE_DATA

The server that `stet new` makes has such a line, and `may read` does the same. A load can't learn where a link
leads, so **a program whose root is in such a place has to refuse every link.** Other programs don't need to.

```stet
var loader = layers.Loader.new(grants.readable("./data/config"), refuse_links: true)
```

An include or a pattern that goes through any link below the root then fails with `link_forbidden(file)`, even if
the link stays in the root. The root itself may still be a link, and the marked call below can still allow one.

The load looks at each name on the way before it reads or lists, and again afterward. If one has changed, it fails
with `changed(file)`, and uses nothing that it got. So a load can fail if anything is added to a folder on the way,
or removed from it, just then.

Those looks can miss a link that's swapped in and out again within one tick of the disk's clock, or by someone who
puts the folder's time back. So **if you don't trust everyone who can write to the root, keep it out of any place
that says `including`.** Listing the root on a line of its own as well isn't enough.

### Allowing a file outside the root
An include of an absolute path, or one that leaves the root, fails unless the program has allowed that one file.
It does so with `allow_outside`, which this page calls the marked call, since build rules can forbid it:

```stet
loader.allow_outside("/etc/fleet/tls.conf", grants.readable("/etc/fleet/tls.conf"))
```

A config can then say `include /etc/fleet/tls.conf`. To forbid the call, put this line in the program's `limits`
block. `nobody may use other opt-outs` forbids it too.

    nobody may use acme/layers.Loader.allow_outside

- The call never lets a pattern list a folder outside the root.
- A file that it allowed may be absent for `include_if_exists`, but not if that file is a broken link. **Its handle
  doesn't show the folders above it,** so if /etc/fleet is itself a broken link, tls.conf counts as absent.
- A load hangs if such a file is swapped for a pipe just as it's read.

## Limits
### Depth and size
The top file has depth 0, and no file deeper than `depth_limit` is read.

A load's size is the sum of the bytes of the files that it reads, comments and line ends too. That includes the top
file and any that the marked call allowed, and a file counts each time that it's read. The first file that would
take the load past `size_limit` fails it with `too_large(file, size_limit)`, and isn't read in full.

Each time that a pattern lists a folder, every name in it adds its bytes plus one, matched or not. If that passes
the limit, the folder is too large, and none of its matches is read. A listing can't be cut short, so **one listing
may be fetched whole before it's refused,** however large it is.

### Memory and time
The size limit only counts the bytes that are read, so **choose a lower one if you don't trust everyone who can
write to the root.** Within the default of 4,000,000 bytes:
- The shortest settings take about 300 MB of memory. Each also keeps its file's name, so under a name of 1,000
  bytes they take 2.3 GB.
- Optional includes that each go through 1,000 absent folders take half a minute.
- With `refuse_links`, 1,000 includes of a file that's 500 folders deep take as long, and the limit has room for
  400,000.

### Loading during a deploy
A load isn't a snapshot, so it may read some files from the old release and some from the new, or a file that's
half rewritten. But if a deploy switches a link in one step, or renames files into place, a file that's there
throughout is loaded, or else the load fails. If it fails, load again.
- **That holds for one deploy per load.** A second one can still make a file count as absent, or a pattern lose a
  match.
- A pattern fails with `changed(folder)` if its folder is switched, or any name in it changes, as it's listed. A
  changed name only shows in the folder's time, so it's missed if the folder had already changed in the same tick
  of the disk's clock.
- `include_once` may apply a file again by another name, if the file changes during the load.
- `include_once` fails with `changed(file)` if a file has the inode, size and modification time of one that was
  read by another name, and that name no longer leads to it. The load can't tell those two apart.

## Testing your program
A test that says `with layers` gets a disk in memory, and `fake_folder` fills it. This one tests the program above.

`src/main.tests`:
```stet
import acme/layers

test "the host's port wins" with layers {
  layers.fake_folder("config", [
    ("base.conf", "port = 80"),
    ("hosts/web1.conf", "include ../base.conf\nport = 8081"),
  ])

  expect load_config().int("port") == 8081
}
```

## What's proved, and what's only tested
The proofs stop at the parser and at the disk. They take a line to mean whatever the parser says, and all that's
proved of the parser is that it ends. They take the disk's answers as given, and assume the claims of Stet's
standard library. They're about calls that don't panic, as on running out of memory.

### Proved, if no file or folder changes during the load
- **A load gives what the files' lines call for,** as if each included file and each match were pasted in the place
  of its include. Only absent optional files, and the repeats that `include_once` skips, are left out.
- **The last line wins, and every line is remembered** with its file, its number and its includes. An extended list
  is the last list that was set, and then all that was added. Each item has the origin of the line that added it.
- **A load fails exactly if something is at fault,** and names the first fault and its chain. A fault is a malformed
  line, a cycle, passing a limit, or a file or folder that can't be found or read and isn't optional and absent. If
  there's none of those, a line that extends a text is a fault too.
- **`sources` lists just what was picked up,** in order.

[During a deploy](#loading-during-a-deploy), those four can be untrue of a load that reports no error.

### Proved, even if files change during the load
- **Only the marked call can allow an outside file.** Any other name is refused if it's absolute or climbs out of
  the root. The rest are read, and all folders are listed, through the handle that you gave `Loader.new`. Links are
  checked at run time, as below.
- **Including a file that's still being read fails as a cycle,** with the full loop, unless a lookup fails first.
  Another name counts if both lead to the same device and inode. If the first name has gone, `include_once` may go
  by the device, inode, size and time that the file had. No other cycle is reported.
- **No file deeper than the depth limit is read.**
- **No load takes in more bytes than the size limit,** even if a file grows meanwhile. The one exception is a
  listing that passes the limit, or that's thrown away because its folder changed. Either ends the load.
- **Every setting that was read goes into the merge,** with the file and line that said it.
- **`include_once` never reads a name again.** It only skips a name that was read, or one that it has just seen
  lead to the same device and inode as such a name.
- **A pattern takes just the listed names that fit it,** each once and in byte order.
- **Nothing counts as absent unless the disk says that it's missing,** and of a file it has to say so twice. A name
  outside the root that wasn't allowed never counts.
- **Includes can't go on forever.** Parsing, resolving a path, matching and merging end too.
- **The getters return the key's value if it has their type,** and otherwise fail, with the chain to its last line
  if it's set. `keys()` lists just the keys that are set.

### Checked at run time
The root's handle, from Stet's standard library, refuses a `..` or a link that leaves the root on every read and
listing, unless your limits say [`including`](#if-your-limits-say-including). The tests try such paths and links on
a fake disk and a real one, and on the fake one they also swap links in during a load.

That's for a root from `grants.readable`. One from `grants.readable_files` checks for links before it opens a file,
so Stet doesn't promise that it stops a link that's swapped in between.

### Only tested
- The tests check what each line means, which are malformed, and how a path is split at its stars.
- They check that `refuse_links` finds every link, that one deploy drops no file, and that build rules can forbid
  the marked call.
- They check that a missing file counts as absent and a broken link doesn't, which problem is reported for a file
  or folder that can't be read, that it's told from one that's too large, and that each call to the disk
  finishes.
- They check the order of `keys()`, how an outside name is spelled, all wording with its escapes, and that an error
  holds no value.

Whole loads are compared with a plain model on generated folders, which have links, patterns, every kind of
include, marked calls, empty values, malformed lines and tight size limits. Others are loaded while a deploy
replaces their files, on a disk that reuses inode numbers, or switches a link before or during each call. The
largest inputs tried are a file of a million lines, includes 20,000 deep, a stray file of 1.5 GB, 16 files that
each include the next three times, and a folder of 20,000 fragments that share one file.
