# No Claim Goes Missing

An insurer's overnight run passes claims through a series of commands, which validate them, split them into repair items and divert the rejects. One of those commands can drop, double or alter a claim and still exit successfully.

`claimwatch` is a Linux program that catches this. You declare the commands, which it calls *stages*, and what each is allowed to do. It runs them, and checks that every claim that went into a stage came out with the same amount, in any order. If everything balances, it releases the final batch. If not, it holds the batch and names the stage at fault. Afterwards it can print any claim's journey.

## Try it
Build the program, and run the example's four stages on its five claims:

    stet release -o out/claimwatch
    cd example
    ../out/claimwatch run pipeline.json claims.csv --out monday

```
stage     in    cents  main    cents  reject    cents
validate   5  1620551     3   272550       2  1348001  balanced
review     2  1348001     1  1250001       1    98000  balanced
split      4  1522551     7  1522551       0        0  balanced
order      7  1522551     7  1522551       0        0  balanced

Everything balances. Released monday/batch.csv
```

Each row counts the records and cents that went into a stage, and those that left by its main pipe and its reject pipe. Now follow one claim, which was rejected as too large, approved on review and split in three:

    ../out/claimwatch journey monday C-1003

```
pipe             to        record
input            validate  C-1003,,1250001,Cy Okafor,active,hood;radiator;paint
validate.reject  review    C-1003,,1250001,Cy Okafor,active,hood;radiator;paint,large
review.main      split     C-1003,,1250001,Main Street Auto,active,hood;radiator;paint,large,approved
split.main       order     C-1003,hood,416667,Main Street Auto
split.main       order     C-1003,radiator,416667,Main Street Auto
split.main       order     C-1003,paint,416667,Main Street Auto
order.main       batch     C-1003,hood,416667,Main Street Auto
order.main       batch     C-1003,paint,416667,Main Street Auto
order.main       batch     C-1003,radiator,416667,Main Street Auto

1250001 cents reached the batch, and 0 the rejects. The batch was released.
```

The example also watches each claim's payee, which only the review may change. This lists the changes:

    ../out/claimwatch changes monday

```
review changed payee of C-1003 (1250001 cents) from "Cy Okafor" to "Main Street Auto"
1 allowed and 0 not allowed. The batch was released.
```

Finally, give the last stage a bug that doesn't change its exit code:

    sed 's/"sort"/"sort -u -t, -k2,2"/' pipeline.json > faulty.json
    ../out/claimwatch run faulty.json claims.csv --out tuesday

```
stage     in    cents  main    cents  reject    cents
validate   5  1620551     3   272550       2  1348001  balanced
review     2  1348001     1  1250001       1    98000  balanced
split      4  1522551     7  1522551       0        0  balanced
order      7  1522551     6  1105884       0        0  UNBALANCED

order exited successfully:
  missing: C-1003 "paint" (416667 cents) went in and never came out

HELD: no batch was released. See tuesday/report.txt
```

## Running your own pipeline
[NOTES.md](NOTES.md) has the finer rules.

### Records
A record is one line, `CLAIM,ITEM,CENTS`, with no quotes around those three. ITEM is empty for a whole claim, as in `C-1001,,45000`. Any further fields are passed along, and stages may change those that aren't watched. The input has no header, and has only whole claims, each with its own number. Any other input is refused before a stage starts, and so is one whose last line has no newline, since it may be cut short.

### Stages
The declaration is JSON with a list of `stages`, as in [example/pipeline.json](example/pipeline.json). The first stage gets the input.

| Field | Meaning |
|-|-|
| `name` | Up to 200 letters, digits, `-` and `_` |
| `run` | A line for `sh`, run in the current folder. It reads records from standard input, passes them on by standard output, and rejects them by descriptor 3 (`>&3` or `/dev/fd/3`) |
| `may` | Any of `"reject"`, `"split"` and `"comment"`. Without them, a stage may only pass records on. A split turns a whole claim into items with different names that add up to its amount |
| `may_change` | The names of the watched fields that it may change, if any |
| `main_to` | A later stage, `"batch"` or `"rejects"`. Several pipes may lead to the same place |
| `reject_to` | A later stage, or `"rejects"` if it's left out |

If a command prints a banner or a count among its records, let it `"comment"`, since piping it through `grep -v` would hide its exit code. Each of its lines that begins with `#` is then a *comment*, unless it's a record of one of the input's claims. A comment stays in its pipe's copy and counts against the limits, but goes no further.

### Watched fields
Beside `stages`, a declaration may have `"watch": {"payee": 4, "policy": 6}`. Each entry names a field and gives its position, from 4 up. Fields are read as a CSV reader reads them, so `"Smith, Ann"` is one, and requoting changes nothing.

Each record that leaves a stage is compared with the record that entered with the same number and item, or with its whole claim. **So a split has to carry the watched fields onto every item.** A change outside the stage's `may_change` holds the batch, and is in the report and the claim's journey.

### The result
`--out` names a new or empty folder. It gets report.txt, a copy of each pipe in pipes/, and each stage's standard error in logs/. **It gets batch.csv and rejects.csv only if every stage exited with 0, everything balances, no watched field was changed without permission and no share is wrong.**

A claim's *share* is the sum of its records in the batch, and has to lie between zero and the amount claimed. If 100 cents are split into a door at 600 and a deductible at -500, and only one of them is rejected, the batch is held, though no stage is blamed.

A run waits until every main and reject pipe has closed, even one that's held by a process that a stage left behind. With `--timeout 90m`, or at Ctrl-C or SIGTERM, it stops the stages and holds the batch. Claims inside a stage with an open output are then *unsettled*, and not missing.

A journey ends by saying whether the batch was released. If it says that this isn't known, as it can after a power cut, ask the payment job before you send those claims through again.

| Exit code | Meaning |
|-|-|
| 0 | The batch was released, or the journey or the list of changes was printed |
| 1 | The batch was held |
| 2 | The command line, declaration, input or folder was refused, the run has no such claim or watched nothing, or its copies of the pipes have changed |
| 3 | A stage couldn't be started, or a file of the run couldn't be written or read, or its folder was moved or emptied while it ran |

## What's proved
The compiler proves these for every declaration that's accepted. They start from the lines that a run recorded, and say nothing of a run that hangs or uses up the memory.

**The batch**
- The batch is held if a stage is blamed or a share is wrong. Otherwise it's released, unless saving fails or a signal has come. Every pipe is saved first, and the release is recorded only after it has happened.
- Between them, a released batch and its rejects have each claim of the input once, whole or as items that add up to it, and nothing else. That's also checked again on every run.
- Each claim's share of a released batch lies between zero and the amount claimed. When no stage is blamed, exactly the wrong shares are found.
- Every watched value in a released batch and its rejects is as in the input, unless that record or its whole claim went through a stage that may change that field.
- An unreadable line in any pipe holds the batch, and so does a pipe that goes over a limit.

**Blame**
- A stage is blamed unless it exited with 0, closed both outputs and rejected nothing without permission. It's also blamed unless each claim came out as it went in, or was split with permission into items that add up to the cent. So a lost claim and a doubled one never cancel out. Of a claim that reaches a splitting stage already doubled, it's only proved that it doesn't vanish or change its total there.
- A stage that exits with 0, closes its outputs, makes no unreadable line and keeps to its permissions is never blamed, whatever the order.
- A stage is blamed for exactly the unreadable lines that it wrote and wasn't sent, and exactly the watched values that it changed without permission.
- Nothing is called missing, or short of its total, until both of the stage's outputs have closed. Once they have, a claim of which nothing came out is called missing, and a record that came out as often as it went in is not.
- A bad split's total is the sum of the items that came out, apart from those that are called doubled.

**Lines and pipes**
- An input is accepted exactly if it's as "Records" says. Every line that isn't empty is read as the record that it spells, or else counts as unreadable.
- The permissions, the pipes' destinations and the watched fields are the declared ones. Quoting is the only difference in a watched value that's overlooked.
- A stage is balanced against all the lines of the pipes that lead to it, apart from any that would be its own comments. The lines that earlier stages passed on are the very ones that are queued for it, but no empty line is ever queued.
- No comment goes on from its pipe, and every other line does, in order and with its exact bytes. No record of one of the input's claims is taken for a comment.

**Looking back**
- A journey finds every line of its claim in each pipe, and no other. The text that's made from a line can be read back to its exact bytes.
- `changes` finds each stage's every change once, in order, and nothing else.

## What's only tested
- That the recorded lines are exactly what was in the input file and what each stage wrote, and that a stage gets all that's queued for it.
- Reading the declaration's JSON, and which declarations are refused.
- Starting and stopping the stages, which real pipe is which, how a stage ended, and that its log is complete.
- Which lines are kept at a limit, which limit is named, and that comments count against the limits.
- Whether a problem is called doubled, altered or invented, and its other figures.
- That a stage isn't blamed for splitting a claim that arrived doubled.
- That the folder gets a complete copy of each pipe, and that a crash or a full disk leaves a whole batch or none.
- Reading a folder back and leaving out its comments, including an older version's folder.
- The text of the report, the journey and the list of changes. That includes which bytes are escaped, which changes are marked as not allowed, and what's said of the release.
- Noticing a signal, a folder that's no longer the run's own, or a copy that has changed.
- That the audit's memory goes by the bytes in a line, and not by its fields.

The tests in src/end_to_end run the whole program on a simulated machine, and the scripts in test/ use real processes, pipes and signals. To check everything, run `stet prove --thorough` and then `stet test --thorough --scripts`.

## Limits and memory
Each of a stage's two pipes may carry **5,000,000 lines** and **500,000,000 bytes**, unless `--max-lines N` or `--max-bytes N` says otherwise. If a stage writes more, the run stops as at a timeout.

The pipes are kept in memory until the run ends. Most of the memory goes to the audit and the report, so lower limits take less in proportion. These are the figures that we measured:

| The run | Memory | Time or disk |
|-|-|-|
| A million claims through three stages | 750 MB | 6 seconds, or a third more with two watched fields |
| Listing that run's changes | 300 MB | 4 seconds |
| A million claims of 100 bytes, which one stage makes unreadable and the next passes on | 1.4 GB | 7 seconds |
| Five million of those | 7.2 GB, or 4.8 GB if they balance | 30 seconds |
| A stage that writes one endless line | 0.5 GB | next to no disk |
| A stage that runs `yes` | 1.2 GB | 0.3 GB of disk |
| A stage that writes claims without end | 2.3 GB | 0.3 GB of disk |
| The same, changing one or two short watched values | 3.1 or 4.4 GB, and 1.3 or 2.6 GB to list them | |
| A stage that loops on lines of 100 bytes | 2.7 to 4.4 GB | 1.2 GB of disk |
| The same, if they aren't UTF-8, which is the worst that we found | 6 GB | 1.9 GB of disk |

The stages that loop had next to no input, and a large one adds to their figures. Allow twice as much if such a stage fills both of its pipes, up to 2 GB more for each later stage that passes the lines on, and 0.5 to 1 GB more for each full pipe of a stage that may comment. Each change is kept with both of its values, so long values or many watched fields take more.

## Known limits
**What can be released**
- An input that's cut at a line's end can't be noticed, and an empty input releases an empty batch. Check a transfer's size or checksum first.
- If a stage leaves off its last record's newline and then prints a comment, that becomes part of the record, as in `C2,,200,Bob# 2 claims checked`. Watch the last field to catch it.
- Only a claim's share is bounded, and not its items. So 100 cents can be split into 1000000 and -999900, and a stage that may change the payee can change it on just one of them.
- A further field may have a form feed or U+2028, which some readers take for a line's end. An amount may be respelled, as `+100` or `0100`.
- `changes` doesn't escape a value's own quotes, or an invisible character such as U+200B. So two different values can look alike.

**What stages do**
- Stages run before the audit, and a failed stage's half line goes on as a whole one. So don't let a stage pay or post anything.
- If a stage writes batch.csv into the run's folder itself, it's still there after a held run. Go by the exit code.
- A log has no limit, so a stage that loops on standard error can fill the disk.
- Once a stage's command has exited, its orphans stay as zombies until the run ends. One for each claim could use up the process IDs.

**Stopping a run**
- `--timeout` covers only the stages, and not a wait for the input or for the folder's lock. So `flock night claimwatch run … --out night` waits forever, with no message.
- A process that a stage left behind may not get to clean up. It dies if it writes to its main or reject pipe as it stops, and a command under such a script may get only SIGKILL.
- If a stage can't start, what the others left behind isn't stopped.
- If your script starts a service that detaches itself, and then `exec`s claimwatch, a run that's cut short can stop that service too. Leave out the `exec`.
