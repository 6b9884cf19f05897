# Reviews

## 2027-01-07, at 80eca4c
I found no lost claim, no wrong batch and no panic. There are three lesser bugs.

**Tried:** 400 random branching pipelines with splits, rejects, comments, a watched field and faulty stages, checking each stage's input, the copies, the batch, the journeys and `changes`. Both limits at their edges, the largest amounts, and CR LF. Five million claims, a million items of one claim, a 100 MB line and 300 stages. Stages that are slow, stopped, can't start, signal their own group or run claimwatch itself. Timeouts from 0 ms up, SIGKILL, too few descriptors, closed standard streams and a failed write. Links, FIFOs, odd folder names, six runs into one folder, and evidence that's cut short.

### Bugs, worst first
1. **Unreadable lines with many fields take far more memory than README.md says to allow.** A stage writes amounts in dollars, in a wide file whose columns are mostly empty:

       awk 'BEGIN { s = sprintf("%70s", ""); gsub(/ /, ",", s)
         for (i = 0; i < 3000000; i++) print "C" i ",,45000,Ann Smith" s }' > in

       {"stages": [{"name": "a", "run": "sed s/,,45000,/,,450.00,/", "main_to": "b"},
                   {"name": "b", "run": "cat", "main_to": "batch"}]}

   - Right: the batch is held, within about 7 GB. README.md gives 6 GB as the worst for a full pipe, and 1 GB for each later stage. These pipes are only 60% full.
   - Seen: it's held, but takes **13.0 GB** and 58 s. With `x` in place of the 70 commas it takes 4.3 GB, and when the same wide records balance, 2.8 GB. A million such lines take 4.3 GB, so full pipes would take over 20 GB. A machine that's sized by README.md would run out during the audit, before the report is saved. A single line of 100 million commas takes 2.5 GB.
2. **A stage that writes to `/dev/stderr` erases its log.** The stage is `echo rates are stale > /dev/stderr; cat; echo done > /dev/stderr`.
   - Right: logs/a.log has both lines. README.md says that logs/ gets each stage's standard error, and it offers `/dev/fd/3` for rejects, so this spelling is a natural one.
   - Seen: it has only `done`, with no warning. `echo warning >&2; tee /dev/stderr` loses `warning` too. A shell's `2>> log` does the same.
3. **Once a stage's shell has exited, its orphans stay as zombies until the run ends.** The input is 2,000 claims, and the stage is `exec 4<&0; (sleep 1; while read -r l; do (true &); echo "$l"; done <&4; sleep 5) &`.
   - Right: a process that has ended gives up its ID, as it does when the same loop runs in the foreground. README.md allows for a process that a stage left behind.
   - Seen: claimwatch has 2,001 zombie children, one more with each claim. At that rate, a large night would use up the user's or the machine's process IDs. I didn't take it that far.

### For the owner to decide
These are as README.md and NOTES.md describe, but could hurt. The first four release a batch, with exit code 0.
- **An input that's cut short is paid as it stands.** `C2,,20` with no newline, cut from `C2,,200`, is released as 20 cents. An empty input, as from `<(zcat missing.gz)`, releases an empty batch. Should a last line with no newline, or an empty input, be refused?
- **A closing comment can end up in the batch, inside a record.** If a stage that may comment leaves off its last record's newline, as `head -c -1; echo "# 2 claims checked"` does, the batch gets `C2,,200,Bob# 2 claims checked`. It's held only if that last field is the amount or is watched. Should README.md advise watching the last field?
- **Only a claim's sum is bounded, and not its items.** One stage splits 100 cents into 1000000 and -999900, and a later one that may change the payee changes it on the first item alone. The batch pays Eve 1000000 cents and charges Ann 999900. Should a share be checked for each payee?
- **`changes` doesn't show a value's own quotes or invisible characters.** A payee changed to `Ann" to "Bob` is listed as `from "Ann" to "Ann" to "Bob"`. One that gains U+200B looks like `from "Bob" to "Bob"`.
- **A comment that spells a record gets a second stage blamed.** A stage that may not comment writes `#total,,300`, and is rightly blamed. The next is `cat`, which may comment, and it gets `missing: #total (300 cents)`. This is NOTES.md's open question, but refusing such an input wouldn't cure it.
