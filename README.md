# layers
A Stet package that loads layered config files, such as a base file, one for each environment and
one for each host. It follows a top file's includes in order, keeps them inside a root folder, and
merges the layers key by key. Every value remembers its file and line, and all that it overrode.

## Using it
Add it with `stet add PATH/TO/layers acme/layers`, and write `may use files.read` below its entry in
package.stet. It can then read only the folders and files that you hand it.

```stet
import acme/layers
import grants

fn load_config() -> layers.Config {
  var loader = layers.Loader.new(grants.readable("./config"))
  loader.load("hosts/web1.conf")
}

fn main() {
  config = load_config()
  Console.print("listening on {config.int("port")}")
  Console.print(config.explain("port"))
}
```

With the files in demo/config, that prints:

    listening on 8081
    port = 8081
      base.conf:2 set it to 80 (included by hosts/web1.conf:1 -> env/prod.conf:1)
      env/prod.conf:2 set it to 8080 (included by hosts/web1.conf:1)
      hosts/web1.conf:2 set it to 8081

| Call | What it does |
|-|-|
| `layers.Loader.new(root, refuse_links: false)` | Makes a loader. **If your limits say `including`, see [links to another disk](#links-to-another-disk).** |
| `loader.load(top, depth_limit: 16, size_limit: 4_000_000)` | Loads a file, named from the root. The top file has depth 0. |
| `config.text(key)`, `int`, `bool`, `list` | Returns a value, or fails if it isn't set or has another type. |
| `config.keys()` | Lists the keys, in the order in which they were first set. |
| `config.get(key)` | Returns the key's `Setting`, if any: its `value`, `origin()` and `history`. For a list, `items()` has each item's own origin. |
| `config.explain(key)` | Words that history for an operator. It shows values, even secret ones. |
| `config.sources` | Lists what the load picked up. Each `Source` has a `kind`, a `name` and a `chain()` of includes. |
| `config.explain_sources()` | Words that list, with a line for each. It shows no values. |

These fail with a `layers.Error`, which has a `problem` to match on, and the `chain` of includes that
led to it. It never holds a value. As text, it looks like this:

    top.conf:1 -> a.conf:2 -> b.conf:1: include cycle: a.conf:2 -> b.conf:1 -> a.conf

A load's size is the sum of the bytes of the files that it reads, comments and line ends too. That
includes the top file and any that the marked call allowed, and a file counts each time that it's
read. The first file that would take the load past `size_limit` fails it with
`too_large(file, size_limit)`, and isn't read in full. If that file also can't be found, may not be
read, closes a cycle or is too deep, that's reported instead.

Each time that a pattern lists a folder, every name in it adds its bytes plus one, matched or not. If that
passes the limit, the folder is too large, and none of its matches is read. A listing can't be cut short,
so **one listing may be fetched whole before it's refused,** however large it is.

The limit is on the bytes that are read, and a load takes more memory than that. 4,000,000 bytes of the
shortest settings take about 300 MB. Each also keeps its file's name, so under a name of 1,000 bytes they
take 2.3 GB. And 4,000,000 bytes of optional includes that each go through 1,000 absent folders take half a
minute. With `refuse_links`, 1,000 includes of a file that's 500 folders deep take as long, and the limit has room
for 400,000. Choose a lower limit if you don't trust everyone who can write to the root.

In the text of an error, an origin, a source or an explanation, a newline in a file's name is shown as
`\n`, and a carriage return as `\r`, so a name can't forge a line in a log. The names in their fields
are exact.

demo/main.stet is a whole program, which explains any config:

    stet build demo/main.stet -o tmp/why
    tmp/why demo/config hosts/web1.conf port admins
    tmp/why demo/config hosts/web1.conf --sources

## The files
```
include ../base.conf     # as if its lines were here, so the lines below override it
port = 8081
motto = "a # in quotes"
log.sinks = [syslog]     # replaces the list
admins += [ann, bo]      # extends the list, or starts it
```
- Files are UTF-8, with one statement on each line. A `#` starts a comment, unless it's in a quoted text or
  inside a word, as in a URL.
- A key is made of ASCII letters, digits, `_`, `-` and `.`, and doesn't end in `-`. A value is a text
  or a list of texts.
- Quote a text that's empty, starts with `[` or `"`, has blanks at an end, would start a comment, or is
  a list's item with `,` or `]` in it. Inside quotes, the escapes are `\"`, `\\`, `\n` and `\t`.
- A `"` only quotes a text that starts with it, so `notify = send --to "ops #2"` has to be written
  `notify = "send --to \"ops #2\""`. A line is malformed if an unquoted value, item or path would end, at a
  comment or at a list's `,` or `]`, after an odd number of `"`, and the line has another `"` later.
- A `'` is an ordinary character, and quotes nothing. That goes for paths too, so `include_if_exists 'a.conf'`
  looks for a name that has two of them.
- Also quote a value that starts with `+` or `-`, any blanks and then `[`. So the typos `admins =+ [cy]`
  and `admins-= [bo]` are both malformed lines. To remove an item, set the list again without it.
- An include's path starts in the folder of the file that has it. It may use `..` and links, as long
  as they stay in the root.
- A path is resolved by its text, before any link is followed. So a file that's reached by a link has
  the link's name, and includes from the link's folder. If app.conf is a link to rel/v2/app.conf, its
  `include db.conf` reads the root's db.conf, and not rel/v2/db.conf. And if `current` is a link to
  rel/v2, then `include ../a.conf` in current/app.conf reads the root's a.conf, and not rel/a.conf.
- **A file that's included twice counts twice, which can undo an override.** It sets its keys again, and
  extends its lists again. If a host includes an environment and then a role, and both include the base,
  the base's values replace the environment's. So have both ask for it with
  [`include_once`](#a-file-that-several-others-share).

## Drop-in folders and optional files
```
include conf.d/*.conf
include_if_exists hosts/web1.conf
include_if_exists extra/*.conf
```
- In an include's path, quoted or not, each `*` stands for any run of characters, or none. It can only be
  in the last part. Nothing else is special, and case matters. A name that starts with `.` only matches
  if that part does too. The top file's name is never a pattern.
- The matches are included in the byte order of their names, so 10-db.conf comes before 9-web.conf. Each
  is included as if that line named it, so one that's a folder or a broken link is an error.
- Having no match is fine, but a folder that's missing or can't be listed is an error.
- `include_if_exists` does nothing if the file, or the pattern's folder, is absent: nothing has that name,
  or that of a folder on the way. Any other fault is still an error, such as a broken link on the way or
  a name outside the root. Like `include`, this word can't be a key.

## A file that several others share
```
include_once ../common.conf
include_once shared/*.conf
```
- `include_once` acts as `include` does, but skips a file that this load has already read, by any kind of
  include. Each match of a pattern is judged when its turn comes. This word can't be a key either.
- A link or a hard link to a file counts as that file, and a copy doesn't. A file that's replaced during
  the load still counts as read under the name that it was read by. By another name, a file that changes
  may be applied again.
- If a file has the inode, size and modification time of one that was read by another name, and that name no
  longer leads to it, the load can't tell them apart. It fails there with `changed(file)`.
- A skipped file sets nothing, adds nothing to the load's size, and is never too deep. A name that's
  missing or outside the root is still an error.
- **A file that's still being read is a cycle, and isn't skipped.** So two files can't `include_once` each
  other, and a file can't use a pattern that matches itself.
- A later `include` or `include_if_exists` still reads the file again, and each load starts afresh.

## Loading during a deploy
A load isn't a snapshot, so it may read some files from the old release and some from the new. But if a deploy
switches a link in one step, or renames files into place, a file that's there throughout is loaded, or else the
load fails. If it fails, load again.
- **That holds for one deploy per load.** A second one can still make a file count as absent, or a pattern lose
  a match.
- A pattern fails with `changed(folder)` if its folder is switched, or any name in it changes, as it's listed.
  A changed name only shows in the folder's time, so it's missed if the folder had already changed in the same
  tick of the disk's clock.

## What was picked up
`config.sources` has each file that was read (`:read`), each optional file that was absent (`:absent`),
each pattern that matched nothing (`:unmatched`) and each file that was skipped (`:skipped`), in the order
in which they were met. A skip has the name that was asked for, from the root. In words:

    read top.conf
    read conf.d/a.conf (included by top.conf:1)
    no file hosts/web1.conf (included by top.conf:2)
    no match for extra/*.conf (included by top.conf:3)
    skipped conf.d/a.conf (included by top.conf:4)

## A file outside the root
An include of an absolute path, or one that leaves the root, fails unless the program has allowed that
one file with the marked call:

```stet
loader.allow_outside("/etc/fleet/tls.conf", grants.readable("/etc/fleet/tls.conf"))
```

A config can then say `include /etc/fleet/tls.conf`. To forbid the call, put this line in the program's
`limits` block in package.stet. `nobody may use other opt-outs` forbids it too.

    nobody may use acme/layers.Loader.allow_outside

The call never lets a pattern list a folder outside the root. A file that it allowed may be absent for
`include_if_exists`, but not if that file is a broken link. **Its handle doesn't show the folders above
it,** so if /etc/fleet is itself a broken link, tls.conf counts as absent.

## Links to another disk
A link that leaves the root is refused by the root's handle, with one exception. If the root is in a place
that your program's limits list with `including`, the handle follows a link into the included folders:

    may edit data including $MORE_DATA

The server that `stet new` makes has such a line, and `may read` does the same. A load can't learn where a
link leads, so **a program whose root is in such a place has to refuse every link:**

```stet
var loader = layers.Loader.new(grants.readable("./data/config"), refuse_links: true)
```

An include or a pattern that goes through any link below the root then fails with `link_forbidden(file)`,
even if the link stays in the root. The root itself may still be a link, and the marked call can still allow
one. Other programs don't need this.

The load looks at each name on the way before it reads or lists, and again afterward. If one has changed, it
fails with `changed(file)`, and uses nothing that it got. So a load can fail if anything is added to a folder on
the way, or removed from it, just then.

Those looks can miss a link that's swapped in and out again within one tick of the disk's clock, or by someone
who puts the folder's time back. So **if you don't trust everyone who can write to the root, keep it out of any
place that says `including`.** Listing the root on a line of its own as well isn't enough.

## Testing your program
`with layers` gives a test a disk in memory, and `fake_folder` fills it:

```stet
import acme/layers

test "the host's port wins" with layers {
  layers.fake_folder("config", [
    ("base.conf", "port = 80"),
    ("hosts/web1.conf", "include ../base.conf\nport = 8081"),
  ])

  expect load_config().int("port") == 8081
}
```

## What's proved, and what's tested
**Proved, if no file or folder changes during the load:**
- **A load gives what the files' lines call for.** It's as if each included file, and each match of a
  pattern in turn, were pasted in the place of its include. Nothing is pasted for an optional file that's
  absent, or for an `include_once` of a file that has been pasted already, by any name.
- **The last line wins, and every line is remembered.** A key's history is all the lines that name it, in
  order, each with its file, its number and the includes that led to it. Its value and origin come from the
  last of them. An extended list is the last list that was set, and then all that was added. Each item has
  the origin of the line that added it.
- **A load fails exactly if something is at fault:** a file or folder that can't be found or read (unless
  it's optional and absent), a cycle, an include that's too deep, a file or listing that would pass the size
  limit, or a malformed line. If there's none of those, a line that extends a text is a fault too. The error
  is about the first one, and has the chain of includes that led to it.
- **`sources` lists just what was picked up:** each file that was read, each optional file that was
  absent, each pattern with no match and each skip, in order, with its kind, its name and its includes.

**During a deploy, those four can fail with no error.** A load can mix two releases, and `include_once` can
apply a file twice if it has two names. That [one deploy drops no file](#loading-during-a-deploy) is only tested.

**Proved, even if files change during the load:**
- **Lines.** Every setting that was read goes into the merge, with the file and line that said it.
- **Skips.** `include_once` never reads a name that the load has read. It only skips such a name, or one
  that it has just seen lead to the same device and inode as such a name.
- **Patterns.** Of the names that the disk lists, a pattern takes just those that fit it, each once and in
  byte order. It leaves out hidden names unless it asks for them. Splitting the path at its stars is only
  tested.
- **Absence.** A file or folder only counts as absent if the disk says that it's missing, and a file only if it
  says so twice. A name outside the root that wasn't allowed never does. That a missing file does count, and
  a broken link doesn't, is only tested.
- **Cycles.** An include of a file that's still being read fails as a cycle, with each include of the
  loop, unless a lookup fails first. Another name counts as that file if both names lead to the same device
  and inode. If the first name has gone, `include_once` may go by the device, inode, size and modification
  time that the file had. No other cycle is reported.
- **Depth.** No file deeper than the depth limit is read, and no value comes from one.
- **The root.** Only the marked call can allow an outside file, and the latest call for a name decides which
  file that is. Any other name is refused if it's absolute or its `..` segments climb out of the root. The
  rest are read, and all folders are listed, through the root's handle: the one that you gave `Loader.new`.
  It's asked for that very path, with `.` and `..` resolved. Links are checked at run time, as below.
- **Size.** No load takes in more bytes than the size limit, however often files are included, and even
  if one grows meanwhile. The one exception is a listing that passes the limit, or that's thrown away
  because its folder changed. The load then fails, and reads and lists nothing more.
- **Includes can't go on forever,** since a load takes no more lines and matches than its size limit has
  bytes. Parsing, resolving a path, matching and merging end too. Finishing one lookup, read or listing is
  only tested, and a load does hang if a file that the marked call allowed is swapped for a pipe as it's read.
- **The getters** return the key's value if it has their type. Otherwise they fail, with the chain that
  led to the key's last line if it's set. `keys()` lists every key that's set, and no other.

The proofs stop at the parser and at the disk. They take a line to mean whatever the parser says, and
all that's proved of the parser is that it ends. They take the disk's answers as given, and assume the
claims of Stet's standard library. They're about calls that don't panic, as on running out of memory.

**Checked at run time:** the root's handle, from Stet's standard library, refuses a `..` or a link that
leaves the root, on every read and listing, unless your limits say [`including`](#links-to-another-disk).
The tests try such paths and links on a fake disk and a real one, and on the fake one they also swap links
in during a load. That's for a root from `grants.readable`. One from `grants.readable_files` checks for
links before it opens a file, so Stet doesn't promise that it stops a link that's swapped in between.
That `refuse_links` finds every link is only tested, in the same ways.

**Only tested:** what each line means and which lines are malformed, which problem is reported for a
file or folder that can't be read, telling such a file from one that's too large, how a name outside the
root is spelled, the order of `keys()`, the wording of errors, `explain` and sources with their escapes,
that an error holds no value, and that build rules can forbid the marked call. Whole loads are compared
with a plain model on generated folders, which have links, patterns, optional includes, `include_once`,
marked calls, empty values, malformed lines and tight size limits. Others are loaded while a deploy
replaces their files, on a disk that reuses inode numbers, or switches a link before or during each call. The
largest inputs tried are a file of a million lines, includes 20,000 deep, a stray file of 1.5 GB, 16 files that
each include the next three times, and a folder of 20,000 fragments that share one file.
