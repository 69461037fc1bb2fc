# Reviews

## 2027-01-09, at a49602d
One small bug, in reading a service. None was found in scheduling or in the table's figures.

### Bug: a no-break space after a path's name silently drops its first stage
Text pasted from a web page can have one (U+00A0), and it looks like any other space.

```sh
printf 'machine cores=1 cache=32K line=64 miss=0ns
cohort max=1 wait=1s
stage parse code=0 work=10us
stage reply code=0 work=1us
path get\302\240parse reply\n' | tmp/main - --rate 1 --requests 1
```

- **Right answer:** a delay of 11.0us, as with a plain space, or else a mistake on line 5. The line
  reads `path get parse reply`, and SPEC.md has every request visit exactly its declared stages. The
  same character is refused between a stage's settings, and a line with nothing else is blank.
- **What it did:** exit 0 with no warning, and a delay of 1.0us in both rows. The trace never runs
  `parse`. An em space (U+2003) or an ideographic one (U+3000) does the same.

### For the owner to decide
README.md or NOTES.md gives each of these, but they could mislead or cost a user.
1. **An urgent exclusive stage that's in use isn't always passed over,** though the ticket says that
   it is. This is the open question in NOTES.md. Take two cores, `max=1 wait=1s`, and a path through
   `parse code=0 work=10us` and `commit code=0 work=100us exclusive urgent wait=5us`. With
   `--rate 1e12 -n 5 --trace cohort`, core 0 idles from 20us to 210us while two tasks wait at `parse`.
   SPEC.md's rule on overdue tasks asks for that, so the two can't both be met.
2. **`overdue` leaves out the wait inside a cohort,** which flatters large cohorts. Take one core,
   `max=64 wait=50us`, and one stage with `code=0 work=10us`. With `--rate 1e12 -n 64`, both
   schedulers run each task at the same time, and the last waits 630us. Round robin shows 90.6%
   overdue, and cohort 0.0%.
3. **Memory jumps without warning when a run leaves the fast simulation.** The store at `--rate 100`
   takes 4 s with `-n 28000000`, but 24 s and 1.6 GB with `-n 29000000`, which passes 78 simulated
   hours. At that cost, the largest `-n` would need about 60 GB. I didn't run that.

### What was tried
- A separate model, written from README.md and NOTES.md and given the trace's arrivals, on 9,743
  random services. Every trace line and every simulated figure matched, under all three schedulers,
  on 1, 2 and 4 threads. The services had urgent and exclusive stages, ties, limits from 0 to the
  clock's end, up to 35,000 requests, and sizes on both sides of the fast simulation's limits on
  cores, stages and cache.
- Odd files: CRLF, a byte-order mark, Unicode spaces, control characters, bad UTF-8, a file that's
  empty, doubled, cut short or linked, and `urgent` repeated, misplaced or used as a name.
- The largest numbers in the file and the options, a full output device, a folder as the service,
  and the table piped back in.
- Size: 2^30 requests at one stage (75 s), 2^30 cores, 1,000 stages, 5,000 paths, and 254 urgent
  stages. With the default number of requests, none took over 15 s.

## 2027-01-09, at 4dec619
A second review, of what the first left out. No new bug was found in the program, but one sentence in
NOTES.md is false. The bug above is still there.

### Wrong in NOTES.md: with cores to spare, cohort "does about as well as round robin"
```sh
printf 'machine cores=64 cache=32K line=64 miss=0ns
cohort max=1 wait=300us
stage read code=0 work=10us
stage commit code=0 work=1ms exclusive
path get weight=999 read
path put commit\n' | tmp/main - --rate 500000
```

- **What NOTES.md promises:** two rows that are about the same, since the cores are 91.6% idle.
- **What it did:** round robin has a mean of 11.0us and a p99 of 10.0us. Cohort has 82.5us and 1.6ms.
  Three other seeds were no better. With `wait=1s`, the rows are the same.
- **Right answer:** the program's. SPEC.md lets no `get` start while an overdue `put` waits for
  `commit`, so it's the sentence that's wrong.

### For the owner to decide
README.md or NOTES.md gives each of these, but they could mislead or cost a user.
1. **A path whose name is forgotten silently loses its first stage.** In the first review's service,
   `path parse reply` exits 0 with a delay of 1.0us, not 11.0us. The path is named `parse`, and
   nothing warns that no path visits that stage.
2. **Under overload, `served/s` overstates what round robin can sustain.** On the store it can't keep
   up with `--rate 160000`, where it serves 155,356. Yet it shows 198,796 at `--rate 1e6`, and
   310,710 at `--rate 1e9`. Someone who floods it to find its capacity gets up to twice the answer.
3. **`--gather` can take minutes on a wide service.** Take `cores=8 cache=2M line=64 miss=15ns`,
   `max=64 wait=300us`, 250 stages of `code=8K work=2us`, and 25 paths that each have 10 stages of
   their own. The default table takes 0.4 s, with `--gather 5us` 21 s, and with `0ns`, `5us` and
   `20us` 123 s. README.md names the trend, but its worst figure is 14 s. (This machine took 22 s
   for a case like that one.)

### What was tried
- The arrivals, which the first review's model took from the trace. The gaps and the paths' shares
  pass statistical tests on five seeds, with weights up to 2^63 - 1. The mean delay at one queue is
  within 0.3% of queueing theory's, at loads from 20% to 95%.
- The fast simulation against the plain one on long runs: 2,904 random services and 28,774 rows, all
  the same. They had up to 600,000 requests, 11 rates and 9 threads, `max` up to 2^30, counts at a
  chunk's edge, and rates on both sides of the limits of 78 hours and 3,840 arrivals a nanosecond.
- A build from before `urgent` (f6fd9f3). On the examples it prints the same, and is no faster. The
  23 given cases, the ticket's figures and README.md's table also match.
- Odd and repeated options, 100 rates at once, odd values of `STET_CORES`, a slow named pipe, closed
  input and output, an output that doesn't block, and a file name that isn't UTF-8. A repeated
  `--seed`, `-n` or `--trace` uses only the last. A lone CR doesn't end a line, or a comment.
