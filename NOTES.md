# Notes

## Rules that must always hold
1. No include reads a file outside my root, by `..` or by a link, unless my program allowed that file with the
   marked call. No folder outside my root is listed, and no error reveals a name from one.
   If my limits put the root in a place that says `including`, this needs `refuse_links`, which only looks before
   and after each read or listing. A link that's swapped in between is followed, though the load then fails. If
   it's also swapped out again, and its folder's time doesn't show that, the load uses what it read.
2. A file that includes itself, directly or through others, is reported as a cycle, with the full loop.
3. Loading never goes deeper than my depth limit.
4. A key's value comes from the last layer that set it, and its origin is that layer's file and line. I can see
   every override of the key, in order.
5. A later layer replaces my list unless it asks to extend it, and extending loses nothing.
6. Every error names the chain of includes that led to it.
7. No load takes in more bytes than my size limit, however often files are included, and even if one grows
   meanwhile. A folder's names count each time that it's listed, and only the one listing that passes the limit
   may be fetched whole before it's refused.
8. A pattern gives the values, in the order, that the same kind of include of each of its matches by name would
   give. No match is left out or taken twice.
9. An optional include hides nothing but absence. The exception is a broken link above a file that the marked
   call allowed. If the file's handle can't see that link, the file counts as absent.
10. `include_once` never skips a file that the load hasn't read. It never applies a file a second time, except
    that one that changes during a load may be applied again by another name.
11. I can see each optional include that found nothing, and every skip, with the chain of includes that led to it.
12. One deploy that switches a link or renames files into place never silently drops a file that's there
    throughout the load. The load may fail instead.
    The exception is a disk that leaves a file out of a listing as it's renamed into place, if the folder had also
    changed in the same tick of the disk's clock. Listing twice would catch that, but the size limit wins.
13. A `#`, `,` or `]` between a pair of `"` never silently cuts my value short.

## Other rules
### The root and the marked call
- An absolute path, or a path or link that climbs out of the root, counts as outside even if it ends in the root.
  A hard link in the root counts as a file in the root.
- The top file is confined like any include.
- The latest marked call for a name decides which file it stands for.
- A file that the marked call allowed can't include its neighbors, unless they're allowed too.
- If an allowed name is in the root, as a link that leads out is, the marked file is read for it. But that name
  only matches a pattern if the root's folder has it.
- A root from `grants.readable_files` only lists its own folder, and only shows the names that it allows.

### Names
- Names that aren't UTF-8 are matched, ordered and counted by their bytes on the disk.
- An include's path stands for exactly its own bytes, so only a pattern can include a name that isn't UTF-8.
  The top file's name, and each name in an origin, a source or an error, is spelled as by
  `system.decode_file_name`. The marked call's path counts in both spellings, which only differ if it has a
  character from U+10FE80 to U+10FEFF.
- A source has the name that was asked for, from the root, even if it was skipped as another name for a file.
- In the text of an error, an origin, a source or an explanation, a newline in a file's name is shown as `\n`, and
  a carriage return as `\r`, so a name can't forge a line in a log. The names in their fields are exact.
- A `*` isn't special in the name of a match, or in that of the including file's folder.

### When two names are one file
- `include_once` judges each match of a pattern when its turn comes.
- On a disk that ignores case, names that only differ in case are one file.
- If a file is replaced while it's being read, an include of that name is still a cycle. So is an `include_once`
  of any file with the inode, size and time that it had.
- A file that's replaced still counts as read under the name that it was read by. By any other name, even one that
  was skipped before, the new version is another file. A file that's edited in place is still the same file, as
  long as the last name that it was read by leads to it.
- A name that leads to the inode that it did before is taken to lead to the same file, even if it was replaced
  twice meanwhile.

### Which error is reported
- A loop is a cycle if all its files are within the depth limit. A longer one is reported as too deep.
- An absent file, a skipped one or a pattern with no match is never too deep. A skipped file adds nothing to the
  load's size.
- Only ordinary files are read, so including a folder or a pipe is an error.
- If a folder on the way to an optional file is really a file, that's an error and not absence.
- A file that's removed just after a load has listed or found it is an error, even for `include_if_exists`. So is
  an `include_once` of a file that was read and then removed.
- A file that would pass the size limit is too large even if it's also malformed or isn't UTF-8. But if it
  also can't be found, may not be read, closes a cycle or is too deep, that's reported instead. One that's over its
  handle's own limit, as from `grants.readable_files`, is unreadable and not too large.

### Lines and values
- A key may be set twice in one file, and a later layer may turn a text into a list or back.
- Keys are case-sensitive and flat, so `log` and `log.level` are unrelated.
- A line with an ASCII control character, other than a tab, is refused.
- A line is malformed if an unquoted value, item or path would end, at a comment or at a list's `,` or `]`, after
  an odd number of `"`, and the line has another `"` later. A backslash is an ordinary character in an unquoted
  text, so the `"` of a `\"` there counts toward that number.
- A Bool is written `true` or `false`, and nothing else.
