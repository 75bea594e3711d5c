# Reviews

## 2027-01-07, at 9cd4d06
Tried on a real disk, through the demo and a throwaway caller:
- Odd lines, paths and file names, the edges of both limits, and ten shapes of a file of about 4 MB.
- Links that are absolute, broken, looped or out of the root, the marked call, and a restricted root.
- 6,000 generated folders with links, hard links, patterns and all three includes, against a separate
  model. All agreed.
- Loads while files were replaced, rewritten or swapped for links and pipes, and while a release link was
  switched. Nothing outside the root was read in 200,000 loads that raced a link.

One bug was found, and it needs a deploy during the load. None was found on a disk that's at rest.

### Bug: a pattern silently loses its matches if a deploy switches its folder
**Input.** top.conf has `tls = off` and `include conf.d/*.conf`. conf.d is a link to v1, and both v1 and v2
have a tls.conf with `tls = on`. During the load, a deploy points conf.d at v2 in one step, and then removes
v1. Here strace only holds the load still, so that it happens every time:

    stet build demo/main.stet -o tmp/why && cd tmp
    mkdir -p config/v1 config/v2 && ln -s v1 config/conf.d
    echo 'tls = on' | tee config/v1/tls.conf > config/v2/tls.conf
    printf 'tls = off\ninclude conf.d/*.conf\n' > config/top.conf
    strace -o /dev/null -e inject=getdents64:delay_enter=1s:when=1 ./why config top.conf tls &
    sleep 0.5; ln -s v2 config/next; mv -T config/next config/conf.d; rm config/v1/*; wait

**Right answer.** `tls = on`, or at worst an error. conf.d/tls.conf exists, and says so, at every moment.
Rule 9 in NOTES.md says that no match is left out. NOTES.md lets a load mix old files with new, but this
answer is neither.

**What it did.** The load succeeded with `tls = off`, and its sources say `no match for conf.d/*.conf`.
`include_once` does the same. It's rare without strace: with deploys running back to back, 43 of 200,000
loads gave `tls = off`, and 120 more failed with `can't read conf.d: no such file or folder`. With
`include conf.d/tls.conf`, all 200,000 gave `tls = on`. With three fragments, 24 of 100,000 loads read
just two, and then nothing in the sources shows the loss.

### Known gaps that could hurt, for the owner to decide
README.md or NOTES.md names or implies each of these, and each was seen. The first three break the
ticket's "must hold".
1. **`include_once` skips a file that it never read.** The top file has `include_once a`, a slow include and
   `include_once b`. The two files have one size, and the deploy gives all files one modification time, as
   reproducible builds do. It replaced a and then b, each by a rename, in the middle of the load. On ext4,
   at the first try, b's setting was lost with no error. With ordinary times, 100,000 loads lost nothing.
2. **`include_once` applies one file twice.** The top file has `include_once b` and `include_once l`, which
   is a link to b. While b was replaced over and over, 700 of 30,000 loads applied the same version twice.
3. **It also does so after an edit, if the last name that the file was read by has gone.** With
   `include_once l` and later `include_once a`, where l is a link to a, touching a and removing l in
   between gave `n = [a, a]`. NOTES.md says that a file that's edited in place is still the same file.
4. **`include_once` of a file that's still being read fails.** If base has `include_once r/*` and a role has
   `include_once ../base`, that's a cycle. The ticket would skip it, and wants roles to ask for what they
   need without knowing about the others.
5. **A linked file includes from the link's folder.** If en/app is a link to ../av/app, its
   `include_if_exists app.local` passes over av/app.local, and the override is lost with no error. If cur is
   a link to rel/v2, `include ../a` in cur/app reads the root's a, and not rel/a.
6. **A file that's being rewritten in place is taken as it is.** 2,834 of 30,000 loads that raced a rewrite
   read it as empty, and succeeded with the earlier layer's value.
7. **A load can hang.** When a file that the marked call allowed was swapped for a pipe, the load was still
   waiting when it was stopped. A file in the root gave an error.
8. **Whoever can write to the root can exhaust a host within the default limits.** 4 MB of `a=1` took 7.9 GB
   under a name of 3,764 bytes, and 4 MB of deep optional includes took 42 s.

A broken link above an allowed file still counts as absence, as the owner has decided.

## 2027-01-07, at 2ce0c98
This looked where the review above didn't. The code is the same, so its bug and gaps still stand. Tried:
- The package inside a user's program: README.md's two examples, `fake_folder` with other spellings of its
  folder, and six kinds of `limits` block.
- 75,000 optional includes through 3,000 generated tangles of links, against a separate resolver, and a
  fifth of them as on a kernel without `openat2`. All agreed, once the resolver followed an absolute link
  that stays in the root, as the package does.
- A root that's `/`, `.`, a link or one tenant's folder, and links to a neighbor whose name starts alike.
- 2,272 loads in which one system call was made to fail. No file that existed was lost.
- Optional files while a release link was switched, and fragments that were replaced by a rename as their
  folder was listed, on ext4 and tmpfs. The renames lost nothing in 204,000 loads.
- 20,000 fragments laid out as a mounted volume (1 s), and a folder of 500,000 names (refused in 0.4 s).

Two bugs were found. The first needs no race.

### Bug: a link leads out of the root, with no marked call, if the program's limits say `including`
**Input.** The program has `may edit data including $MORE_DATA` in its limits, much as the server that
`stet new` makes does. Its root is in data, the operator has set MORE_DATA to another disk, and a link in the
root leads there. The program even forbids the marked call. From this project's top:

    project=$PWD; cd "$(mktemp -d)"; mkdir -p src data/config big; echo 'stet 55' > package.stet
    printf '%s\n' 'import acme/layers' 'import grants' 'fn main() {' \
      '  var loader = layers.Loader.new(grants.readable("./data/config"))' \
      '  Console.print(loader.load("top.conf").explain("key"))' '}' > src/main.stet
    stet add "$project" acme/layers
    printf '%s\n' '  may use files.read' 'limits' '  may edit data including $MORE_DATA' \
      '  nobody may use acme/layers.Loader.allow_outside' '  nobody may use other opt-outs' >> package.stet
    echo 'key = secret' > big/private.conf; ln -s ../../big/private.conf data/config/a.conf
    echo 'include a.conf' > data/config/top.conf
    stet build && MORE_DATA=$PWD/big tmp/main

**Right answer.** `top.conf:1: a.conf goes through a link that leaves the root, …`. SPEC.md and rule 1 say that
only the marked call reads a file outside the root, once links are resolved. README.md says that such a link
is refused on every read and listing, and names no exception for a root from `grants.readable`.

**What it did.** It printed `key = secret` and `a.conf:1 set it to secret`, with no sign that the file is
outside the root. A pattern also lists a folder there, against rule 11. With moredir as a link to that disk,
`include moredir/up/*` failed with `… -> moredir/up/ann-payslip.txt:1: expected = or += after the key`. So
whoever can make a link in the root can learn names on that disk, and load any file there that parses.

`may read … including` does the same. The link was refused if MORE_DATA was unset, if the root wasn't under
the folder before `including`, or if the root came from `grants.readable_files`. Links to the rest of data
were refused too.

### Bug: an optional file that's always there can count as absent during a deploy
**Input.** The root is a link to release v1, as with a `current` link. In every release, top.conf has
`tls = off` and `include_if_exists hosts/web1.conf`, and that file has `tls = on`. While a program loads over
and over, a deploy writes the next release in full, points the link at it by one rename, removes the old
release, and repeats. This is the deploy of the earlier review's bug, but there's no pattern.

**Right answer.** `tls = on`, or at worst an error, as a plain `include` gave. The name leads to a file at
every moment, and rule 10 says that an optional include hides nothing but absence.

**What it did.** 6 of 1,000,000 loads succeeded with `tls = off`, and their sources say
`no file hosts/web1.conf`. For a file that the marked call allowed, under such a link, 28 of 1,000,000 did.
If the link that's switched is inside the root, none of 400,000 did. Holding the load still with strace didn't
bring it out, so it takes a loop to see.

### More gaps, for the owner to decide
Each was seen. They're numbered on from the eight above.

9. **A `#` between quotes cuts a value short, unless the value starts with the quote.**
   `notify = send --to "ops #2" --urgent` loads as `send --to "ops`, with no error. YAML does that too, but
   README.md says that a `#` in quotes starts no comment. Likewise, `[--tag="a,b"]` is two items.
10. **A mistyped optional include is taken for an absent file.** With a.conf there, `include_if_exists: a.conf`,
    `include_if_exists 'a.conf'` and `include_if_exists [a.conf]` all load without it. Only the sources show it.
11. **A root from `grants.readable_files` can be raced into reading a file that it doesn't allow.** While an
    allowed name was swapped for a link to another file in the root, 1,981 of 200,000 loads read that file.
    A link out of the root was never followed in as many.
12. **A broken link counts as absence if a lookup also fails.** With `include_if_exists broken/x` or
    `broken/*`, 38 of the loads with a failed system call succeeded, where rule 10 calls for an error.
