# No Claim Goes Missing

`claimwatch` runs an insurer's pipeline of commands and stands in every main and reject pipe between them. It balances each claim's number and amount across each stage, in whatever order the records come out, and names the stage that dropped, doubled or altered one. It can watch further fields too, such as the payee, and list who changed them. It releases the final batch only if everything balances, and can print any claim's journey. It's for Linux.

## Try it
Build it with `stet release -o out/claimwatch`, and then:

    cd example
    ../out/claimwatch run pipeline.json claims.csv --out monday

That releases monday/batch.csv. The example watches each claim's payee, which only the review may change. To see whose changed:

    ../out/claimwatch changes monday

```
review changed payee of C-1003 (1250001 cents) from "Cy Okafor" to "Main Street Auto"
1 allowed and 0 not allowed. The batch was released.
```

Now give the last stage a bug that doesn't change its exit code:

    sed 's/"sort"/"sort -u -t, -k2,2"/' pipeline.json > faulty.json
    ../out/claimwatch run faulty.json claims.csv --out tuesday

```
stage     in    cents  main    cents  reject    cents
validate   5  1620551     3   272550       2  1348001  balanced
review     2  1348001     1  1250001       1    98000  balanced
split      4  1522551     7  1522551       0        0  balanced
order      7  1522551     6  1105884       0        0  UNBALANCED

order exited successfully:
  missing: C-1003 "paint" (416667 cents) went in and never came out

HELD: no batch was released. See tuesday/report.txt
```

To see that claim in every pipe that it went through:

    ../out/claimwatch journey tuesday C-1003

In a journey's records, in a changed value, and wherever an unreadable line is quoted, each byte of a control character or a direction mark, and each byte that isn't UTF-8, is shown as `\x` and two hex digits. So Latin-1 Müller is `M\xfcller`, and a tab is `\x09`. A backslash is shown as `\\`. The batch, the rejects and the pipes' copies keep their exact bytes.

## Records
A record is one line, `CLAIM,ITEM,CENTS`, with no header and no quotes around those three. ITEM is empty for a whole claim, as in `C-1001,,45000`. Any further fields are passed along, and stages may change those that aren't watched. The input has whole claims, each with its own number.

An input whose last line has no LF may be cut short, so it's refused before any stage starts. **A cut at a line's end can't be noticed,** and an empty input releases an empty batch, so check a transfer's size or checksum first. A stage may leave off its last newline.

No stage is sent an empty line, whether it ends in LF or CR LF. Empty lines stay in the pipes' copies, and the batch and the rejects keep those that were written straight to them.

## Declaring a pipeline
The declaration is JSON with a list of `stages`, as in [example/pipeline.json](example/pipeline.json). The first stage gets the input.

| Field | Meaning |
|-|-|
| `name` | Up to 200 letters, digits, `-` and `_` |
| `run` | A line for `sh`, run in the current folder. It reads records from standard input, passes them on by standard output, and rejects them by descriptor 3 (`>&3` or `/dev/fd/3`) |
| `may` | Any of `"reject"`, `"split"` and `"comment"`. Without them, a stage may only pass records on, in any order. A split turns a whole claim into items with different names that add up to its amount |
| `may_change` | The names of the watched fields that it may change, if any |
| `main_to` | A later stage, `"batch"` or `"rejects"`. Several pipes may lead to the same place |
| `reject_to` | A later stage, or `"rejects"` if it's left out |

## Comments
Some commands print a banner or a closing count among their records, such as `# 1 claim checked`. Give such a stage `"may": ["comment"]`. Don't pipe it through `grep -v`, which would hide its exit code.

A line that such a stage writes to either pipe is a *comment* if it begins with `#`, unless it's a record whose number is a claim of the input. So if there's a claim `#1001`, then `#1001,,100` is its record, while `#1001, checked` and `#total,2,150` are comments. A comment can have any bytes, and a last one needs no newline. A `#` later in a line, even after only a space, doesn't make a comment.

**A comment goes no further.** The next stage doesn't get it, and it's left out of the batch and the rejects, whose other lines keep their exact bytes. It isn't counted in the report, isn't a problem or a rejection, and isn't in a journey. It stays in its pipe's copy in pipes/, and counts against `--max-lines` and `--max-bytes`.

The input has no comments, and nor has a stage without this permission. If that stage writes `# rates v7`, it's blamed and the batch is held, even if the line becomes a comment at a later stage. That later stage doesn't answer for such a line, which isn't counted in its `in`.

## Watching fields
Beside `stages`, a declaration may have `"watch": {"payee": 4, "policy": 6}`. Each entry gives a field's name (letters, digits, `-` and `_`) and its position. CLAIM is position 1, and a watched position is a whole number from 4 up. No name or position may be there twice.

Fields are counted as a CSV reader counts them, so `"Smith, Ann"` is one. A field that's wholly in quotes is read without them, with `""` as one quote, so requoting changes nothing. Any other is taken as written, and one that's absent is empty. Values are compared byte for byte.

Each record that leaves a stage, by either pipe, is compared with its *source*: the record that entered that stage with the same number and item, or the whole claim with that number. **So a split has to carry the watched fields onto every item.** A record with no source or several is skipped, since that damage is reported already. An item has several if both it and its whole claim entered the stage. Each watched value that differs is one *change*. A change outside the stage's `may_change` holds the batch, and is in the report and the claim's journey:

```
split exited successfully:
  changed: payee of C-1 "door" (60 cents) from "Ann" to "Bob"
```

`claimwatch changes FOLDER` prints every change of a released or held run, stage by stage, and marks some `(not allowed)`. It refuses a run that watched nothing, since an empty list would mislead.

## What a run leaves
`--out` names a new or empty folder. It gets report.txt, a copy of each pipe in pipes/, and each stage's standard error in logs/. **The run writes batch.csv and rejects.csv only if every stage exited with 0, everything balances, no watched field was changed without permission and no share is wrong.**

A claim's *share* is the sum of its records in the batch, and has to lie between zero and the amount claimed, both included. If 100 cents are split into a door at 600 and a deductible at -500, and only one of them is rejected, the batch is held. No stage is blamed, and shares are only looked at once every stage balances:

```
Every stage balances, but:
  wrong share: C-1 (100 cents) has 600 cents in the batch
```

A run waits until every main and reject pipe has closed, even one that's held by a process that a stage left behind. It doesn't wait for standard error. With `--timeout 90m`, or at Ctrl-C or SIGTERM, it stops the stages and holds the batch. Claims inside a stage with an open output are then *unsettled*, and not missing.

| Exit code | Meaning |
|-|-|
| 0 | The batch was released, or the journey or the list of changes was printed |
| 1 | The batch was held |
| 2 | The command line, declaration, input or folder was refused, the run has no such claim or watched nothing, or its copies of the pipes have changed |
| 3 | A stage couldn't be started, or a file of the run couldn't be written or read, or its folder was moved or emptied while it ran |

## Limits and memory
The pipes are kept in memory until the run ends. A million claims through three stages take about 6 seconds and 750 MB. Watching two fields adds about a third to the time, and listing that run's changes takes about 4 seconds and 300 MB.

Each of a stage's two pipes may carry **5,000,000 lines**, counting empty ones, and **500,000,000 bytes**. `--max-lines N` and `--max-bytes N` set other limits, where N is a positive whole number. If a stage writes more, only the whole lines that fit are kept, and that pipe counts as never having closed. The run stops as at a timeout, saves its report and journeys, and holds the batch:

```
a was stopped with an output still open:
  over the limit: its main pipe went past --max-lines 5000000
```

This is what a run took under those limits, with a stage that loops. Most of it goes to the audit and the report, so lower limits take less in proportion.

| The stage writes | Memory | Run's folder |
|-|-|-|
| One endless line | 0.5 GB | next to nothing |
| `yes` | 1.2 GB | 0.3 GB |
| The same claim, or new ones, without end | 2.3 GB | 0.3 GB |
| Lines of 100 bytes, which reach both limits | 2.7 to 4.4 GB | 1.2 GB |
| Such lines that aren't UTF-8, the worst that we found | 6 GB | 1.9 GB |

Allow twice that if it fills both of its pipes, and up to 2 GB more for each later stage that passes the lines on. A stage that may comment has its pipes kept both with and without the comments, which took 0.5 to 1 GB more for a full pipe.

Those runs had next to no input, and a large one adds to them. A million claims of 100 bytes, which one stage makes unreadable and the next passes on, take 1.4 GB and 7 seconds. Five million take 7.2 GB and 30 seconds, or 4.8 GB if they balance. The figures are the same whether the rest of a line is one long field or many empty ones.

Changes are kept in memory too, each with both of its values in full, so long values or many fields take more. A stage that looped on one claim took 3.1 GB if it changed one short watched value in every line, and 4.4 GB if it changed two. Listing those took 1.3 and 2.6 GB.

## Was the batch released?
A journey, like a list of changes, ends by saying whether its run released the batch. The run records that in endings.json, so the answer stays the same when batch.csv or rejects.csv is moved, compressed, deleted or put there. A run that balanced but couldn't write its batch didn't release it.

In two cases a journey ends "It isn't known whether the batch was released." Ask the payment job before you send those claims through again.
- **The run was cut off in the act of releasing,** by SIGKILL, a second Ctrl-C, a power cut or a failing disk, just before or after batch.csv appeared.
- **The folder is from a version that didn't record the release,** its run balanced, and batch.csv is gone or has changed. While that file is byte for byte the run's batch, it's taken as released, even if someone copied it there. Whether such a run balanced or was held is read from its report.txt, so without that it isn't known either.

## Known limits
**What can be released**
- If a stage leaves off its last record's newline and then prints a comment, that becomes part of the record, as in `C2,,200,Bob# 2 claims checked`. Watch the last field to catch it.
- Only a claim's share is bounded, and not its items. So 100 cents can be split into 1000000 and -999900, and a stage that may change the payee can change it on just one of them.
- A further field may have a form feed or U+2028, which some readers take for a line's end. An amount may be respelled, as `+100` or `0100`.
- `changes` doesn't escape a value's own quotes, or an invisible character such as U+200B. So two different values can look alike.

**What stages do**
- Stages run before the audit, and a failed stage's half line goes on as a whole one. So don't let a stage pay or post anything.
- If a stage writes batch.csv into the run's folder itself, it's still there after a held run. Go by the exit code.
- A log has no limit, so a stage that loops on standard error can fill the disk.
- Once a stage's command has exited, its orphans stay as zombies until the run ends. One for each claim could use up the process IDs.

**Stopping a run**
- `--timeout` covers only the stages, and not a wait for the input or for the folder's lock. So `flock night claimwatch run … --out night` waits forever, with no message.
- A process that a stage left behind may not get to clean up. It dies if it writes to its main or reject pipe as it stops, and a command under such a script may get only SIGKILL.
- If a stage can't start, what the others left behind isn't stopped.
- If your script starts a service that detaches itself, and then `exec`s claimwatch, a run that's cut short can stop that service too. Leave out the `exec`.

## What's proved
These hold for any declaration that's accepted. A run records the lines of the input and of each pipe. Its *audit* then balances each stage, and either holds the batch or *clears* it for release.

**The proofs start from the recorded lines.** That those are exactly what was in the input file and what each stage wrote, down to a last line with no newline, is only tested.

**Comments**
- No comment goes on to the next stage, the audit, the batch or the rejects. All of a pipe's other lines do, in order and with their exact bytes. Nothing is taken out of the pipes of a stage that may not comment.
- No record of one of the input's claims is taken for a comment. If a stage wrote a claim as it's allowed to, then that claim still balances once the comments are out, whatever its number.
- That comments count against the limits, and that a journey and `changes` leave out just those lines, are only tested.

From here on, a pipe's lines don't include its comments. And what went into a stage that may comment doesn't include a record that would be its own comment.

**Lines and pipes**
- Every line that isn't empty is read as the record that it spells, or else counts as unreadable. An input is accepted exactly if it doesn't end inside a line, and has only whole claims, each with its own number. The run then has the very bytes that were read.
- Each stage has the permissions that were declared, and each pipe leads to the one place that was named. A stage's pipe never leads back, and a reject pipe never leads straight to the batch.
- A stage is balanced against all the lines of the pipes that lead to it. Those from earlier stages are the very lines that are queued for it to read, apart from the empty ones. No empty line is ever queued, even from the input. That it then gets them all is only tested.
- A pipe that goes over a limit isn't read again, and never counts as closed. So its run is never released, and nothing is called missing from that stage. Which lines are kept, the limit that the report names, and stopping the run are only tested.

**Blame**
- A stage balances only if each claim, taken by itself, came out exactly as it went in, or was split with permission into differently named items that add up to the cent. So a lost claim and a duplicated one never cancel out. Nor does a stage balance if it rejects without permission. (For a claim that reaches a splitting stage already doubled, it's only proved that it doesn't vanish or change its total there.)
- A line that isn't a record is blamed on a stage exactly if that stage wrote it and wasn't sent it. Adding fields to a line, or changing those after the third, doesn't make it a new one.
- A stage that exits with 0, closes its outputs, makes no unreadable line and keeps to its permissions, `may_change` among them, is never blamed, whatever the order.
- No claim is called missing, or short of its total, unless both of that stage's outputs were seen to close. Once they have, nothing is unsettled: a claim of which nothing came out is called missing, and so is an item if nothing of its name did. A record that came out as often as it went in is never called missing.
- A bad split's total is the sum of all the claim's items that came out, apart from those that are called doubled.

**Watched fields**
- The fields that are watched are exactly the declared ones, and each value is read as "Watching fields" says. A value reads the same once it's put in quotes, and quoting is the only difference that's overlooked.
- A stage is blamed for exactly the changes that it made to watched fields outside its `may_change`, each once, in order and with both values. Any of them holds the batch.
- Every watched value in a cleared batch and its rejects is the same as its claim's in the input, unless that record or its whole claim went through a stage that may change that field. That holds even though a record with no source or several isn't compared.
- For each stage, `changes` finds every change once, in order, and nothing else. Marking those that aren't allowed, counting them, and showing a claim's forbidden changes in its journey are only tested.

**The batch**
- The batch is cleared exactly if no stage is blamed and no share is wrong, so only if every stage exited with 0, closed both outputs and balances. An unreadable line in any pipe holds it.
- Between them, a cleared batch and its rejects have each claim of the input once, whole or as items that add up to it, and nothing else. That's also checked again on every run, just before a release.
- A cleared batch's share of each claim lies between zero and the amount claimed. When no stage is blamed, the audit lists exactly the claims whose share doesn't, in the input's order and with that share.
- What's released is the cleared batch. It's released unless saving fails or a signal has come, and the release is recorded only after it has happened.
- Every pipe is saved before a release. That the folder ends up with a separate and complete copy of each, comments included, is only tested.

**A journey**
- A journey finds every line of its claim in each pipe, and no other, and keeps it unchanged. Laying those lines out as a table is only tested.
- The escaped text of a line can be read back to its exact bytes, so two different lines never have the same text. A line's ending, LF or CR LF, isn't part of it. Which characters are escaped, and that the table prints that text unchanged, are only tested.

The proofs cover what the audit finds and what the program asks the system to do. They say nothing of a run that hangs or uses up the memory.

**Also only tested**
- Reading the declaration's JSON, and which declarations are refused.
- Starting and stopping the stages, which real pipe is which, and how a stage ended.
- That a log has all of its stage's standard error.
- That the audit's memory goes by the bytes in a line, and not by its fields.
- Whether a problem is called doubled, altered or invented, and its other figures.
- That a stage isn't blamed for splitting a claim that arrived doubled.
- Reading a run's folder back, for a journey or `changes`.
- The text of the report, the journey and the list of changes, including what they say of the release.
- Noticing a signal, a folder that's no longer the run's own, or a copy that has changed.
- That a crash or a full disk leaves a whole batch or none.

The scripts in test/ use real processes, pipes and signals. One of them tries every way to connect three stages, and checks what each stage read and each claim's journey.
