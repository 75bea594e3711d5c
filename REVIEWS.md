# Reviews

## 2027-01-07, at 9cd4d06
Tried on a real disk, through the demo and a throwaway caller:
- Odd lines, paths and file names, the edges of both limits, and ten shapes of a file of about 4 MB.
- Links that are absolute, broken, looped or out of the root, the marked call, and a restricted root.
- 6,000 generated folders with links, hard links, patterns and all three includes, against a separate
  model. All agreed.
- Loads while files were replaced, rewritten or swapped for links and pipes, and while a release link was
  switched. Nothing outside the root was read in 200,000 loads that raced a link.

One bug was found, and it needs a deploy during the load. None was found on a disk that's at rest.

### Bug: a pattern silently loses its matches if a deploy switches its folder
**Input.** top.conf has `tls = off` and `include conf.d/*.conf`. conf.d is a link to v1, and both v1 and v2
have a tls.conf with `tls = on`. During the load, a deploy points conf.d at v2 in one step, and then removes
v1. Here strace only holds the load still, so that it happens every time:

    stet build demo/main.stet -o tmp/why && cd tmp
    mkdir -p config/v1 config/v2 && ln -s v1 config/conf.d
    echo 'tls = on' | tee config/v1/tls.conf > config/v2/tls.conf
    printf 'tls = off\ninclude conf.d/*.conf\n' > config/top.conf
    strace -o /dev/null -e inject=getdents64:delay_enter=1s:when=1 ./why config top.conf tls &
    sleep 0.5; ln -s v2 config/next; mv -T config/next config/conf.d; rm config/v1/*; wait

**Right answer.** `tls = on`, or at worst an error. conf.d/tls.conf exists, and says so, at every moment.
Rule 9 in NOTES.md says that no match is left out. NOTES.md lets a load mix old files with new, but this
answer is neither.

**What it did.** The load succeeded with `tls = off`, and its sources say `no match for conf.d/*.conf`.
`include_once` does the same. It's rare without strace: with deploys running back to back, 43 of 200,000
loads gave `tls = off`, and 120 more failed with `can't read conf.d: no such file or folder`. With
`include conf.d/tls.conf`, all 200,000 gave `tls = on`. With three fragments, 24 of 100,000 loads read
just two, and then nothing in the sources shows the loss.

### Known gaps that could hurt, for the owner to decide
README.md or NOTES.md names or implies each of these, and each was seen. The first three break the
ticket's "must hold".
1. **`include_once` skips a file that it never read.** The top file has `include_once a`, a slow include and
   `include_once b`. The two files have one size, and the deploy gives all files one modification time, as
   reproducible builds do. It replaced a and then b, each by a rename, in the middle of the load. On ext4,
   at the first try, b's setting was lost with no error. With ordinary times, 100,000 loads lost nothing.
2. **`include_once` applies one file twice.** The top file has `include_once b` and `include_once l`, which
   is a link to b. While b was replaced over and over, 700 of 30,000 loads applied the same version twice.
3. **It also does so after an edit, if the last name that the file was read by has gone.** With
   `include_once l` and later `include_once a`, where l is a link to a, touching a and removing l in
   between gave `n = [a, a]`. NOTES.md says that a file that's edited in place is still the same file.
4. **`include_once` of a file that's still being read fails.** If base has `include_once r/*` and a role has
   `include_once ../base`, that's a cycle. The ticket would skip it, and wants roles to ask for what they
   need without knowing about the others.
5. **A linked file includes from the link's folder.** If en/app is a link to ../av/app, its
   `include_if_exists app.local` passes over av/app.local, and the override is lost with no error. If cur is
   a link to rel/v2, `include ../a` in cur/app reads the root's a, and not rel/a.
6. **A file that's being rewritten in place is taken as it is.** 2,834 of 30,000 loads that raced a rewrite
   read it as empty, and succeeded with the earlier layer's value.
7. **A load can hang.** When a file that the marked call allowed was swapped for a pipe, the load was still
   waiting when it was stopped. A file in the root gave an error.
8. **Whoever can write to the root can exhaust a host within the default limits.** 4 MB of `a=1` took 7.9 GB
   under a name of 3,764 bytes, and 4 MB of deep optional includes took 42 s.

A broken link above an allowed file still counts as absence, as the owner has decided.
