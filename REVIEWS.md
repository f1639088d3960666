# Reviews

## 2027-01-08, at d2aeac8: no bug found

### What I tried
All of it was through a separate project that imports the package.
- 20,000 random programs, against a model written for this review. Each that fitted had a session of
  runs, waits, keys, abandons and added pins, and after every call I compared the answer, output,
  memory, statistics and residents. They had areas from one byte too small up to 2^56, extreme
  numbers, register 255, 600 arguments, empty and long texts, and limits of zero. All agreed.
- Each of those sessions' trials, and 400 more of up to 150,000 runs and 3,000 procedures, with tied
  sizes, lopsided sizes and areas around 256 KB. A new machine always accepted the advice, and
  loaded just what both figures said.
- The ticket's cases 1, 2, 4 and 5, the README's two examples, an empty program, a chain of 200,000
  calls, a procedure of 8 MB with 500,000 calls and labels, and adding a pin under 300,000 waiting
  runs. None took over 2 seconds.
- `stet test`, `stet prove` and `stet prove deps` pass in a project that uses the package.

### For the owner to decide
These are all within what README.md or NOTES.md says, but could hurt a user. The worst is first.

1. **Following a second trial's advice often can't work.** Advice can take all the spare room, a
   trial knows nothing of a machine's pins, and no pin comes off. Take procedures a to g of 100
   bytes each, in 400 bytes. A trial of 1,000 rounds of a, b, c, d, e suggests a, b and c, and I add
   them. The only way back from either of these is a new machine, which loses the waiting runs:
   - A later trial, of rounds of d, c, e, f, g, suggests c, d and e. `add_pins` refuses them: "these
     pins need a code area of at least 600 bytes".
   - A later trial, of rounds of d, e, f, g, suggests no pins and reports 400 bytes. `add_pins`
     succeeds, and the machine loads 400,000 bytes for those runs.
2. **The advice can be much further from the best than the README's "2.6 times as much at worst",**
   which is for its own sample. Take a of 40 bytes, b of 400 and c of 20, in 440 bytes, and 100
   rounds of a, b, c. The advice is to pin a, for 42,040 bytes, even with 1,000 tries. Pinning b
   loads 6,400, and b can't be added once a is pinned. The worst of 3,000 small loops was 9.5 times.
3. **A run's number from another machine is taken without warning.** Every machine and trial counts
   from 1. Begin the ticket's sale and give it 250, replace the machine, and begin another sale and
   give it 100. The first customer's key of 3, under their old number, ends the second sale with
   300.
4. **A waiting run keeps the memory of its deepest call.** Fifty runs that each went 10,000 calls
   deep at r255, came back, and waited with no callers, held 1.1 GB. Runaway recursion took 206 MB
   before the default limit stopped it. Both are a lot for a kiosk.
5. **A callee can read what an earlier callee left in its registers.** One procedure waits for a
   secret in r3 and returns. The next, called at the same register, prints its own r3 and shows
   4321, the key that was given. This stays within one run.

## 2027-01-08, at 3232e9e: no bug found

### What I tried
I looked where the review above didn't, again through a separate project that imports the package.
- **Other builds.** 2,000 random sessions of 100 runs and keys, and three of 100,000, with added
  pins, advice, numbers around 2^53 and 2^63, and text that isn't ASCII. Their checksums were the
  same in development, optimized and release builds, and as JavaScript and Wasm. The advice was the
  same on one to four cores, and valgrind reported nothing.
- **Past 32 bits.** A program of 4.6 GB, with calls, returns, keys and added pins that cross the
  4 GiB address, gave the right results and loaded what its trials said. A trial of 4.5 billion
  loads counted them exactly, and still gave advice.
- **Copies and threads.** 4,000 copies of a machine with waiting runs got different keys and pins,
  in parallel. None affected another or the original. A host's limit on CPU time or memory stops a
  run that never ends.
- **Long use.** Three million rounds of returns, faults, abandons and refusals took no more than
  13 MB. A trial's key for a run 50,000 calls deep took no longer beside 131,071 waiting runs.
- **One argument changed.** The busy kiosk's advice took under a second in areas from 1 KB to 1 MB,
  and at most 8 seconds with 100,000 tries. In 900 trials of the demo's kiosk, more tries never gave
  worse advice.
- A builder that's used again after each kind of refusal but "too large"; names that are empty, long
  or differ only by case, space or how an accent is encoded; and 100,000 load times against exact
  arithmetic.

### For the owner to decide
Neither breaks a rule, but each could hurt a user, since no pin comes off. The worst is first.

1. **Suggested pins can make a different job load hundreds of times more than no pins would,** and
   README.md doesn't warn of it. The advice may shrink the ring until it holds one large procedure.
   Take the demo's kiosk in 2,048 bytes, with the 35 pins from its Monday, which save a quarter of
   that day's bytes. Run "serve" on 600 keys that alternate 112 and 113, the printer's and the coin
   slot's diagnostics. That loads 1,608 bytes with no pins, and 394,964 with them. More memory
   doesn't help: in 8,192 bytes, with that area's advice, it's 1,608 and 379,524. On another day
   like the trial's, the advice was at worst 12% worse than no pins.
2. **The advice can be 20 times the best,** which is beyond the 9.5 found above. Add 50 procedures
   of 4 bytes and then one of 4,000, and in 4,096 bytes run all 51 in turn, 1,000 times. Even with
   10,000 tries, the advice is to pin 24 small ones, for 4,104,096 bytes against 4,175,040 with no
   pins. Pinning just the large one loads 204,000.

AGENTS.md is also out of date. Its command `stet test ringvm` fails, there's no ringvm.tests, and
package.stet has no `folder ringvm restricted` line.
