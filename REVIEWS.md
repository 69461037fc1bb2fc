# Reviews

## 2027-01-09, at a49602d
One small bug, in reading a service. None was found in scheduling or in the table's figures.

### Bug: a no-break space after a path's name silently drops its first stage
Text pasted from a web page can have one (U+00A0), and it looks like any other space.

```sh
printf 'machine cores=1 cache=32K line=64 miss=0ns
cohort max=1 wait=1s
stage parse code=0 work=10us
stage reply code=0 work=1us
path get\302\240parse reply\n' | tmp/main - --rate 1 --requests 1
```

- **Right answer:** a delay of 11.0us, as with a plain space, or else a mistake on line 5. The line
  reads `path get parse reply`, and SPEC.md has every request visit exactly its declared stages. The
  same character is refused between a stage's settings, and a line with nothing else is blank.
- **What it did:** exit 0 with no warning, and a delay of 1.0us in both rows. The trace never runs
  `parse`. An em space (U+2003) or an ideographic one (U+3000) does the same.

### For the owner to decide
README.md or NOTES.md gives each of these, but they could mislead or cost a user.
1. **An urgent exclusive stage that's in use isn't always passed over,** though the ticket says that
   it is. This is the open question in NOTES.md. Take two cores, `max=1 wait=1s`, and a path through
   `parse code=0 work=10us` and `commit code=0 work=100us exclusive urgent wait=5us`. With
   `--rate 1e12 -n 5 --trace cohort`, core 0 idles from 20us to 210us while two tasks wait at `parse`.
   SPEC.md's rule on overdue tasks asks for that, so the two can't both be met.
2. **`overdue` leaves out the wait inside a cohort,** which flatters large cohorts. Take one core,
   `max=64 wait=50us`, and one stage with `code=0 work=10us`. With `--rate 1e12 -n 64`, both
   schedulers run each task at the same time, and the last waits 630us. Round robin shows 90.6%
   overdue, and cohort 0.0%.
3. **Memory jumps without warning when a run leaves the fast simulation.** The store at `--rate 100`
   takes 4 s with `-n 28000000`, but 24 s and 1.6 GB with `-n 29000000`, which passes 78 simulated
   hours. At that cost, the largest `-n` would need about 60 GB. I didn't run that.

### What was tried
- A separate model, written from README.md and NOTES.md and given the trace's arrivals, on 9,743
  random services. Every trace line and every simulated figure matched, under all three schedulers,
  on 1, 2 and 4 threads. The services had urgent and exclusive stages, ties, limits from 0 to the
  clock's end, up to 35,000 requests, and sizes on both sides of the fast simulation's limits on
  cores, stages and cache.
- Odd files: CRLF, a byte-order mark, Unicode spaces, control characters, bad UTF-8, a file that's
  empty, doubled, cut short or linked, and `urgent` repeated, misplaced or used as a name.
- The largest numbers in the file and the options, a full output device, a folder as the service,
  and the table piped back in.
- Size: 2^30 requests at one stage (75 s), 2^30 cores, 1,000 stages, 5,000 paths, and 254 urgent
  stages. With the default number of requests, none took over 15 s.
