# Reviews

## 2027-01-07, at 80eca4c
I found no lost claim, no wrong batch and no panic. There are three lesser bugs.

**Tried:** 400 random branching pipelines with splits, rejects, comments, a watched field and faulty stages, checking each stage's input, the copies, the batch, the journeys and `changes`. Both limits at their edges, the largest amounts, and CR LF. Five million claims, a million items of one claim, a 100 MB line and 300 stages. Stages that are slow, stopped, can't start, signal their own group or run claimwatch itself. Timeouts from 0 ms up, SIGKILL, too few descriptors, closed standard streams and a failed write. Links, FIFOs, odd folder names, six runs into one folder, and evidence that's cut short.

### Bugs, worst first
1. **Unreadable lines with many fields take far more memory than README.md says to allow.** A stage writes amounts in dollars, in a wide file whose columns are mostly empty:

       awk 'BEGIN { s = sprintf("%70s", ""); gsub(/ /, ",", s)
         for (i = 0; i < 3000000; i++) print "C" i ",,45000,Ann Smith" s }' > in

       {"stages": [{"name": "a", "run": "sed s/,,45000,/,,450.00,/", "main_to": "b"},
                   {"name": "b", "run": "cat", "main_to": "batch"}]}

   - Right: the batch is held, within about 7 GB. README.md gives 6 GB as the worst for a full pipe, and 1 GB for each later stage. These pipes are only 60% full.
   - Seen: it's held, but takes **13.0 GB** and 58 s. With `x` in place of the 70 commas it takes 4.3 GB, and when the same wide records balance, 2.8 GB. A million such lines take 4.3 GB, so full pipes would take over 20 GB. A machine that's sized by README.md would run out during the audit, before the report is saved. A single line of 100 million commas takes 2.5 GB.
2. **A stage that writes to `/dev/stderr` erases its log.** The stage is `echo rates are stale > /dev/stderr; cat; echo done > /dev/stderr`.
   - Right: logs/a.log has both lines. README.md says that logs/ gets each stage's standard error, and it offers `/dev/fd/3` for rejects, so this spelling is a natural one.
   - Seen: it has only `done`, with no warning. `echo warning >&2; tee /dev/stderr` loses `warning` too. A shell's `2>> log` does the same.
3. **Once a stage's shell has exited, its orphans stay as zombies until the run ends.** The input is 2,000 claims, and the stage is `exec 4<&0; (sleep 1; while read -r l; do (true &); echo "$l"; done <&4; sleep 5) &`.
   - Right: a process that has ended gives up its ID, as it does when the same loop runs in the foreground. README.md allows for a process that a stage left behind.
   - Seen: claimwatch has 2,001 zombie children, one more with each claim. At that rate, a large night would use up the user's or the machine's process IDs. I didn't take it that far.

### For the owner to decide
These are as README.md and NOTES.md describe, but could hurt. The first four release a batch, with exit code 0.
- **An input that's cut short is paid as it stands.** `C2,,20` with no newline, cut from `C2,,200`, is released as 20 cents. An empty input, as from `<(zcat missing.gz)`, releases an empty batch. Should a last line with no newline, or an empty input, be refused?
- **A closing comment can end up in the batch, inside a record.** If a stage that may comment leaves off its last record's newline, as `head -c -1; echo "# 2 claims checked"` does, the batch gets `C2,,200,Bob# 2 claims checked`. It's held only if that last field is the amount or is watched. Should README.md advise watching the last field?
- **Only a claim's sum is bounded, and not its items.** One stage splits 100 cents into 1000000 and -999900, and a later one that may change the payee changes it on the first item alone. The batch pays Eve 1000000 cents and charges Ann 999900. Should a share be checked for each payee?
- **`changes` doesn't show a value's own quotes or invisible characters.** A payee changed to `Ann" to "Bob` is listed as `from "Ann" to "Ann" to "Bob"`. One that gains U+200B looks like `from "Bob" to "Bob"`.
- **A comment that spells a record gets a second stage blamed.** A stage that may not comment writes `#total,,300`, and is rightly blamed. The next is `cat`, which may comment, and it gets `missing: #total (300 cents)`. This is NOTES.md's open question, but refusing such an input wouldn't cure it.

## 2027-01-07, at fc1de59
This looked where the review above didn't. Again I found no lost claim, no wrong batch and no panic. There are four lesser bugs, all in how a run that's cut short stops processes. The code hasn't changed since that review, so its three bugs are still open.

**Tried:** An I/O error, SIGKILL or SIGTERM at one after another of a small run's file calls, in over 1,200 runs, comparing the exit code, the batch and the journey's ending. Signals during a long audit. 400 random pipelines against the version before comments, and the folders of four older versions. Every Unicode character in a journey, claim numbers that look like options, and odd JSON, amounts and timeouts. A stage's environment, umask and limits, an ignored SIGCHLD, and the program replaced as it starts. A stage, an input and a reader that each stall for 11 minutes. A 2.3 GB pipe, 30 watched fields and two million wrong shares. Stages that clean up at SIGTERM, in the foreground and left behind.

### Bugs, worst first
Each was seen in three runs out of three, with the input `C1,,100`. Three of them use these scripts:

    worker.sh:   trap 'rm lock; exit 1' TERM; touch lock; sleep 20 & wait
    wrapper.sh:  trap 'echo stopping >&2' TERM; sh worker.sh
    talker.sh:   trap 'echo "# stopped"; rm lock; exit 1' TERM; touch lock; sleep 20 & wait

NOTES.md says that when a run is cut short, "the processes that its stages started get SIGTERM, and SIGKILL if they're still there 3 seconds later", including "those that a stage left behind".

1. **A timeout kills a process that no stage started.** The stage is `cat; sleep 20`. The operator's script starts a service that detaches itself a moment later, for which `sleep 6` stands in, and then becomes the run:

       (sleep 0.5; setsid sleep 6 &) &
       exec claimwatch run pipeline.json in --out night --timeout 2s

   - Right: the service runs on, since it has nothing to do with the stages. It does without the `exec`, and test/stopping.sh expects as much of a logger that's started in such a script.
   - Seen: it's killed at the timeout, and nothing says so.
2. **A command that runs under a left-behind script gets no SIGTERM.** The stage is `cat; sh wrapper.sh &`, with `--timeout 1s`.
   - Right: worker.sh gets SIGTERM and removes `lock`, as it does without the `&`.
   - Seen: its trap never runs. It's killed 3 seconds later, and `lock` is still there for the next night.
3. **A left-behind process dies if it prints while it cleans up.** The stage is `cat; sh talker.sh &`, which may comment, with `--timeout 1s`.
   - Right: it has 3 seconds, and removes `lock`, as it does without the `&`.
   - Seen: it dies at the `echo`, and `lock` is still there. One that's busy writing, as `while :; do echo; done` is, dies before its trap has run at all.
4. **If a stage can't start, what the others left behind is never stopped.** There are 60 stages in a row, under `ulimit -n 128`. The first is `sh worker.sh &`, and the rest are `cat`.
   - Right: the run is cut short, so worker.sh gets SIGTERM.
   - Seen: claimwatch exits with 3, and 5 seconds later worker.sh is still running and has its `lock`. It could overlap with the operator's next try.

### For the owner to decide
README.md and NOTES.md allow these or leave them open, but they could hurt. The first three can release a batch, with exit code 0.
- **A further field can hide a second claim from the audit.** A carriage return holds the batch because other programs end a line there, but a form feed or U+2028 doesn't. `C1,,100,Ann<form feed>C9,,5000,Eve` is released, and Python's `splitlines` reads it as two claims. Should those hold the batch too?
- **A stage may respell an amount.** 100 can reach the batch as `+100` or `0100`, and a shell reads the second as 64. Should only the plain spelling be a record?
- **`--timeout` covers only the stages.** With `--timeout 1s`, an input from `<(sleep 5; cat in)` is released after 5 seconds. And `flock night claimwatch run … --out night`, a usual way to keep cron jobs apart, waits for that lock past the timeout, with no message. Should the limit cover those waits?
- **An empty line in the input gets a sound stage blamed.** Add one to the end of example/claims.csv, and the batch is held: validate adds its reason to that line, and gets `unreadable: ",policy not active"`. NOTES.md says that empty lines are ignored, and README.md that adding fields to a line doesn't make it a new one. With CR LF endings, that file gets both validate and split blamed. Should stages be sent neither?
- **A stage that loops on standard error can fill the disk.** `cat; yes >&2` wrote 3.7 GB in 2 seconds, in the folder where the report has yet to be saved. Should a log have a limit?
- **A failed stage's half line is passed on as a whole one.** After `head -c 17; exit 1`, the next stage read `C2,,2`, cut from `C2,,200`, and then a normal end of input. The batch is held, but a stage that posts or pays as it goes has acted by then. Should README.md warn against such stages?
- **A held run leaves a batch.csv that a stage wrote.** With `sed 1d | tee night/batch.csv` and `--out night`, the exit code is 1, but the short batch is there under the released one's name. Should the run move it aside?
