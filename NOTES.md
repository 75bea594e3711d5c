# Notes

## Open questions
- A package can neither ask where a link leads nor open a file without following links. So `refuse_links`
  looks before and after each read or listing, which leaves rules 1 and 11 a gap in a program that needs it.
  A link that's swapped in between is followed, though the load then fails. If it's also swapped out again,
  and its folder's time doesn't show that, the load uses what it read. To be sure against someone who can
  write to the root during a load, the root has to be outside any place that says `including`. Is that enough?
- Some disks can leave a file out of a listing as it's renamed into place. A load goes by the folder's time to
  notice, so rule 14 has a gap on such a disk if the folder had also changed in the same tick of its clock.
  Listing twice would close it, but break rule 8 or change a load's size, so rule 8 wins.

## Rules that must always hold
1. No include reads a file outside my root, by `..` or by a link, unless my program allowed that
   file with the marked call. If my limits put the root in a place that says `including`, this needs
   `refuse_links`.
2. A file that includes itself, directly or through others, is reported as a cycle, with the full loop.
3. Loading never goes deeper than my depth limit.
4. A key's value comes from the last layer that set it, and its origin is that layer's file and line.
5. A later layer replaces my list unless it asks to extend it, and extending loses nothing.
6. I can see every override of a key, in order.
7. Every error names the chain of includes that led to it.
8. No load takes in more bytes than my size limit, however often files are included, and even if one
   grows meanwhile. A folder's names count each time that it's listed, and only the one listing that
   passes the limit may be fetched whole before it's refused.
9. A pattern gives the values, in the order, that the same kind of include of each of its matches by
   name would give. No match is left out or taken twice.
10. An optional include hides nothing but absence, and I can see each one that found nothing.
11. No folder outside my root is listed, and no error reveals a name from one. This needs `refuse_links`
    in the same programs as rule 1 does.
12. `include_once` never skips a file that the load hasn't read. It never applies a file a second time,
    except that one that changes during a load may be applied again by another name.
13. I can see every skip, with the chain of includes that led to it.
14. One deploy that switches a link or renames files into place never silently drops a file that's there
    throughout the load. The load may fail instead.
15. A `#`, `,` or `]` between a pair of `"` never silently cuts my value short.

## Other rules
- An absolute path, or a path or link that climbs out of the root, counts as outside even if it ends in
  the root.
- A hard link in the root counts as a file in the root.
- Two names are one file if the disk says so, as for a link, a hard link or a difference of case.
- A load isn't a snapshot, so during a deploy it may read some old files and some new. If a file is
  replaced while it's being read, an include of that name is still a cycle. By another name, such as a
  link, the new version counts as another file.
- For `include_once`, a file that's replaced still counts as read under the name that it was read by. By
  any other name, even one that was skipped before, the new version is another file. A file that's edited
  in place is still the same file, as long as the last name that it was read by leads to it.
- A name that leads to the inode that it did before is taken to lead to the same file, even if it was
  replaced twice meanwhile.
- `include_once` of a file with the inode, size and time of one that's still being read is a cycle, even if
  that one has been replaced.
- `include_once` of a file that was read and then removed is an error, as for any missing file.
- A loop is a cycle if all its files are within the depth limit. A longer one is reported as too deep.
- The top file is confined like any include.
- The marked call allows one name. A file that's allowed can't include its neighbors, unless they're
  allowed too. If the name is in the root, as a link that leads out is, the marked file is read for it.
- The marked call plays no part in listing a folder. A name that it allowed only matches a pattern if the
  root's folder has that name.
- The marked call gives no handle for the folders above its file. If one of them is a broken link that
  the file's handle can't see, the file counts as absent, and rule 10 doesn't cover that.
- A root from `grants.readable_files` only lists its own folder, and only shows the names that it allows.
- Names that aren't UTF-8 are matched, ordered and counted by their bytes on the disk.
- An include's path stands for exactly its own bytes, so only a pattern can include a name that isn't UTF-8.
  The top file's name, and each name in an origin, a source or an error, is spelled as by
  `system.decode_file_name`. The marked call's path counts in both spellings, which only differ if it has a
  character from U+10FE80 to U+10FEFF.
- A `*` is only special in the include's own path, and not in the name of a match or of the including
  file's folder.
- If a folder on the way to an optional file is really a file, that's an error and not absence.
- A file that's removed just after a load has listed or found it is an error, even for `include_if_exists`.
- An absent file, a skipped one or a pattern with no match is never too deep.
- Only ordinary files are read. A folder, a pipe or a missing file that isn't optional is an error. But if
  a file that the marked call allowed is swapped for a pipe just as it's read, the load waits on that pipe.
- A file that would pass the size limit is too large even if it's also malformed or isn't UTF-8. One
  that's over its handle's own limit, as from `grants.readable_files`, is unreadable and not too large.
- Loading stops at the first error. Extending a text is only reported once all files have been read.
- A key may be set twice in one file, and a later layer may turn a text into a list or back.
- Keys are case-sensitive and flat, so `log` and `log.level` are unrelated. No key is named `include`,
  `include_if_exists` or `include_once`.
- A line with an ASCII control character, other than a tab, is refused.
- A backslash is an ordinary character in an unquoted text, so the `"` of a `\"` there counts toward a pair.
- A Bool is written `true` or `false`, and nothing else.
