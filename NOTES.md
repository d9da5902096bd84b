# Notes

## Open questions about the spec

- **Which tests and pairings are "required"?** We take it to be all of them: each test alone, each
  pair, and all the tests together. Four tests make 11 trials.
- **Can a laptop pass after an interruption that never came back?** We say no. Its verdict is
  "inconclusive", since a laptop that froze once may freeze on its next owner. If the cause is
  known, such as a flat battery, start again in a new folder.
- **What is "repeatable"?** The same trial has failed twice. One that has failed once is tried again
  until it fails a second time, or has completed twice more.

## Rules that must always hold

1. No test starts until the disk says that it's running, so a freeze is never forgotten.
2. After a possible freeze, the tests that were running are tried alone and in pairs.
3. A test is blamed alone only if it failed while running alone.
4. A requested shutdown never counts as a freeze, or as any other failure.
5. A laptop passes only after every test and pairing has completed its full time without
   interruption.
6. A failure that has been recorded is never lost, and always shows in the report.
