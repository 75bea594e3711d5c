# Notes

## Open questions
- **Which file format?** SPEC.md names none, so the package has a small one of its own, with one
  statement on each line. That gives every value exactly one line to remember.
- **Should a fragment that's included twice count twice?** It does here, since includes are followed
  in order: it sets its keys again, and extends its lists again. So a few files that each include
  the next many times can take very long to load, and SPEC.md gives no limit but the depth.
- **What is the depth limit?** SPEC.md doesn't state a number. The caller does, and it's 16 otherwise.

## Rules that must always hold
1. No include reads a file outside my root, by `..` or by a link, unless my program allowed that
   file with the marked call.
2. A file that includes itself, directly or through others, is reported as a cycle, with the full loop.
3. Loading never goes deeper than my depth limit.
4. A key's value comes from the last layer that set it, and its origin is that layer's file and line.
5. A later layer replaces my list unless it asks to extend it, and extending loses nothing.
6. I can see every override of a key, in order.
7. Every error names the chain of includes that led to it.
