# Reviews

## 2027-01-08, at 2a6cfe1
The commands are for bash, after `stet build -o pairings`. Times were taken with up to four runs at once.

### What I tried
- 71,000 random questions on boards, positions, patches and the endless board, against a separate model.
  It checked the pairs and pictures, 47,000 outputs of `list`, 25,000 of `openings`, and 28,000 games with
  363,000 lines, most with a reply. Nothing differed.
- 10,000 large or odd questions, with up to 32,767 cells across and 3,000 stones. None panicked. One was
  stopped at 40 s: `openings` on 1000x1000 for a shape of about 1,000 cells.
- Odd text in moves and stones, repeated options, the 32-bit edge of the endless board, a full disk, the
  program piped into itself, whole games on large boards, and the gaps that README.md and NOTES.md name.

### Bugs, worst first
1. **A second `--builder` or `--defender` silently drops the first one's stones.**

       ./pairings openings 5-in-a-row --board 5x5 --builder "0,0 1,0 2,0" --defender "1,1 2,2 3,3" \
         --builder 3,0 --defender 4,4

   - Right: use all the stones, or refuse the command. The builder completes the top row at 4,0. With one
     list for each player, it says "4,0: no reply leaves a pairing".
   - Seen: "4,0: reply 0,0" and "Every move has an answer, so the defender holds.", against rule 9 of
     NOTES.md. Many commands let the last option win, but this gives the opposite verdict with no warning.
   - Likewise, `find xxx --board 3x1 --builder 0,0 --builder 1,0` prints the pair (0,0 2,0), which uses a
     stone (rule 7). And `--builder 0,0 --builder 0,0` isn't refused as given twice.

2. **A long game takes minutes if it's played from the top of the board down.** This plays each printed
   pair, in the order of the list:

       ./pairings find 9-in-a-row --board 500x500 | grep -o '([^)]*)' | tr -d '()' | sed 's/ / reply /' > moves
       ./pairings play 9-in-a-row --board 500x500 < moves | grep -c '^You take'

   - Right: seconds. The same 124,626 lines in reverse order (`tac moves`) take 17 s.
   - Seen: 8 min 25 s, and about the same without the replies. On 300x300 it's 46 s against 5 s, and on
     100x100 it hardly shows.

3. **`--effort` is overrun many times, for a large shape with thousands of the builder's stones.**

       ./pairings find 100-in-a-row --board 1000x1000 --effort 300 \
         --builder "$(echo {0..990..11},{0..990..11})" | head -1

   - Right: stop at about 300 million mask tests, which is a second or two. README.md says that a search
     "can go a little over".
   - Seen: a pairing after 1,406,582,101 tests and 35 s. With the same stones, a solid 20x20 block and
     `--effort 100`, it takes 5,316,382,408 tests and 112 s, which is 53 times the limit.

### For the owner to decide
README.md or NOTES.md names each of the first four gaps.
- **Should `openings` say when it has passed a reply over?** `openings 9-in-a-row --board 19x19` does so
  for 13 moves, unmarked, though it ends after 2 s of its half minute. It prints "13,10: reply 12,10", but
  `find` shows in 2 ms that 0,0 leaves a pairing. `--effort 20000` gives 0,0 for all 13, and is quicker.
- **Should a reply be allowed to leave a free partner?** The ticket doesn't list that refusal, but SPEC.md
  calls for it. A replay from a file goes on past the refused line, as a different game. In
  `play xxxxx --board 7x1`, the lines `3,0 reply 0,0` and `0,0` give the builder 0,0.
- **Should hard positions give up sooner, or have a limit on memory?** They start well below README.md's
  million cells. `find xx/xx --board 200x200 --builder 100,100` is undecided after 78 s and 1.5 GB.
- **Should "Undecided" come before the effort is spent?** `find 1000-in-a-row` uses a quarter of it, and
  `find 32767-in-a-row --board 32767x1` reports 0 mask tests, though any one pair would do.
- **Should a game's picture keep a taken cell's label?** In `play 5-in-a-row --board 5x5`, `1,0 reply 0,0`
  leaves a lone `a` at 4,0. NOTES.md says that its partner is then outside the picture, but it's under the O.
