# handovers

Joins radio cell logs into handover episodes, and says which phones were moved too early, too late or to the wrong cell, or bounced between two cells. For each pair of cells it prints a table, example timelines and the direction in which to move the switching threshold.

Build it with `stet build`, which writes tmp/main.

    tmp/main sample/*.csv                           # the report
    tmp/main sample/*.csv --early 1s --examples 3   # a stricter "just after", and more timelines
    tmp/main sample/*.csv --episodes                # every episode as CSV, with its log lines

The report begins like this:

    5 handover attempts, and 2 drops with no attempt

    route          attempts  for later  for earlier  unknown  threshold
    mill -> quay          3          3            0        0  raise (hand over later)
    mill -> ridge         0          0            2        0  lower (hand over earlier)
    quay -> mill          1          0            0        0  keep
    ridge -> quay         1          0            0        0  keep

    == mill and quay ==

                  mill -> quay  quay -> mill
    attempts                 3             1
      succeeded              0             1
      ping-pong              1             0
      too early              1             0
      wrong cell             1             0

    Threshold for mill -> quay: raise (hand over later)
    Threshold for quay -> mill: keep

    Example of too early, mill -> quay, at 2027-01-07T09:00:10.000Z
      +0.000s  mill/17  prepare quay            sample/mill.csv:3
      +0.012s  quay/40  admit from mill/17      sample/quay.csv:2
      +0.025s  mill/17  transfer to quay/40     sample/mill.csv:4
      +0.068s  quay/40  complete                sample/quay.csv:3
      +0.900s  quay/40  failure                 sample/quay.csv:4
      +1.240s  mill/18  reconnect from quay/40  sample/mill.csv:6

`--help` lists the options. It exits with 0 after a report, 1 for a bad line in a log, 2 for a wrong option or an unreadable file, and 3 if output was lost. The logs are held in memory, and a million lines take about a second and 450 MB.

## Logs

A log is CSV with the columns `time,cell,number,event,peer_cell,peer_number`, in any order, and other columns are ignored. A file may hold one cell or many, needn't be sorted, and may be `-` for standard input. `time` is RFC 3339, and `number` is the cell's temporary number for the connection, as in `70` or `0x46`.

| event | Means | peer_cell and peer_number |
|-|-|-|
| connect | A new connection got this number | |
| prepare | The source asked a target to take the phone | the target's cell |
| admit | The target set this number aside | the source's cell and number |
| reject | The source was told no | the target's cell |
| cancel | The source called the handover off | the target's cell |
| transfer | The source told the phone to move | the target's cell and number |
| complete | The phone arrived in the target | |
| failure | The cell lost the radio link | |
| reconnect | A phone that had dropped got this number | the cell and number that it last used |
| release | The number is free again | |

## Outcomes

Each attempt to move a phone from A to B gets one outcome. So does each drop that's blamed on no attempt.

| Outcome | When | Votes for |
|-|-|-|
| succeeded | It completed, and the phone then stayed, hung up or was moved on | |
| ping-pong | It completed, and the phone was handed back within `--bounce` (5 s) | A -> B later |
| too early | The phone dropped during the transfer, or within `--early` (3 s) of completing it, and reconnected in A | A -> B later |
| wrong cell | The same, but it reconnected in a third cell, C | A -> B later, A -> C earlier |
| too late | It dropped in A, with no handover begun or before one completed, and reconnected in B | A -> B earlier |
| same-cell drop | It reconnected where it dropped, with no transfer under way | |
| rejected, canceled | The source logged that | |
| interrupted | A drop that's counted in another episode came first | |
| unknown | Evidence is missing, and the report says which | |

A threshold is how much better B has to be before A hands over, so raising it makes handovers later. A direction is advised if it has `--min-votes` (1), and at least twice as many votes as the other.

## What's proved, and what's only tested

Proved, for every input:
- Each attempt that's found is in exactly one episode, with one outcome. Finding the attempts is only tested.
- When a cell's messages are cut into connections, none goes on past a release, or past its number being given out again. The choice among a number's recent holders never gives a reconnection to one that ended normally, or to one of two that could have dropped. Working out which holders those are, and linking a handover's two cells, are only tested.
- A drop just after a handover, followed by a return to the old cell, is judged too early. A drop with no known reconnection is judged unknown. Gathering a drop's facts from the logs, and carrying its verdict to the report, are only tested.
- Only too-early, too-late, wrong-cell and ping-pong episodes vote, as in the table above. The advice for a count of votes never goes against most of them.

Reading the logs, ping-pongs, the other outcomes and all that's printed are only tested. The tests include simulated drives whose true outcomes are known, with clocks that differ, numbers that are reused at once, and lost lines. NOTES.md says which losses can't be noticed.
