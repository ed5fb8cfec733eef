# Benchmarks
Build one and run it, as in `stet build bench/main.stet -o tmp/bench && tmp/bench`. These figures are
from a four-core virtual machine, where runs vary by a third or so.

bench/main.stet has four threads change one counter as fast as they can. These are nanoseconds for
each change, over all the threads.

| Load | A total behind one lock | This package |
|-|-:|-:|
| 20 milestones | 52 | 14 |
| The same, with a tenth of the changes withdrawals | 52 | 15 |
| 2,000 milestones, about 4,000 additions apart | 54 | 20 |
| A `max_spread` of about 20 additions | 47 | 75 |
| Hovering at a milestone, or `max_spread` 0 | 52 | 180 |

bench/campaign.stet makes 50 million changes of about $90 to 1,000 counters, four fifths of them to
one, and reads the bounds after every tenth. Here are its seconds and peak memory.

| `max_spread` | 4 threads | 16 threads | 64 threads |
|-|-:|-:|-:|
| $1,000 | 6.9 | 7.3 | 8.3 |
| $10,000 | 1.6 | 1.7 | 2.6 |
| $100,000 | 0.9 | 0.9 | 1.4 |
| $1,000,000 | 0.9 | 0.9 | 1.2 |
| Memory | 2.7 MB | 5.7 MB | 16 MB |
