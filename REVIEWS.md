# Reviews

## 2027-01-08, at 2a6cfe1
The commands are for bash, after `stet build -o pairings`. Times were taken with up to four runs at once.

### What I tried
- 71,000 random questions on boards, positions, patches and the endless board, against a separate model.
  It checked the pairs and pictures, 47,000 outputs of `list`, 25,000 of `openings`, and 28,000 games with
  363,000 lines, most with a reply. Nothing differed.
- 10,000 large or odd questions, with up to 32,767 cells across and 3,000 stones. None panicked. One was
  stopped at 40 s: `openings` on 1000x1000 for a shape of about 1,000 cells.
- Odd text in moves and stones, repeated options, the 32-bit edge of the endless board, a full disk, the
  program piped into itself, whole games on large boards, and the gaps that README.md and NOTES.md name.

### Bugs, worst first
1. **A second `--builder` or `--defender` silently drops the first one's stones.**

       ./pairings openings 5-in-a-row --board 5x5 --builder "0,0 1,0 2,0" --defender "1,1 2,2 3,3" \
         --builder 3,0 --defender 4,4

   - Right: use all the stones, or refuse the command. The builder completes the top row at 4,0. With one
     list for each player, it says "4,0: no reply leaves a pairing".
   - Seen: "4,0: reply 0,0" and "Every move has an answer, so the defender holds.", against rule 9 of
     NOTES.md. Many commands let the last option win, but this gives the opposite verdict with no warning.
   - Likewise, `find xxx --board 3x1 --builder 0,0 --builder 1,0` prints the pair (0,0 2,0), which uses a
     stone (rule 7). And `--builder 0,0 --builder 0,0` isn't refused as given twice.

2. **A long game takes minutes if it's played from the top of the board down.** This plays each printed
   pair, in the order of the list:

       ./pairings find 9-in-a-row --board 500x500 | grep -o '([^)]*)' | tr -d '()' | sed 's/ / reply /' > moves
       ./pairings play 9-in-a-row --board 500x500 < moves | grep -c '^You take'

   - Right: seconds. The same 124,626 lines in reverse order (`tac moves`) take 17 s.
   - Seen: 8 min 25 s, and about the same without the replies. On 300x300 it's 46 s against 5 s, and on
     100x100 it hardly shows.

3. **`--effort` is overrun many times, for a large shape with thousands of the builder's stones.**

       ./pairings find 100-in-a-row --board 1000x1000 --effort 300 \
         --builder "$(echo {0..990..11},{0..990..11})" | head -1

   - Right: stop at about 300 million mask tests, which is a second or two. README.md says that a search
     "can go a little over".
   - Seen: a pairing after 1,406,582,101 tests and 35 s. With the same stones, a solid 20x20 block and
     `--effort 100`, it takes 5,316,382,408 tests and 112 s, which is 53 times the limit.

### For the owner to decide
README.md or NOTES.md names each of the first four gaps.
- **Should `openings` say when it has passed a reply over?** `openings 9-in-a-row --board 19x19` does so
  for 13 moves, unmarked, though it ends after 2 s of its half minute. It prints "13,10: reply 12,10", but
  `find` shows in 2 ms that 0,0 leaves a pairing. `--effort 20000` gives 0,0 for all 13, and is quicker.
- **Should a reply be allowed to leave a free partner?** The ticket doesn't list that refusal, but SPEC.md
  calls for it. A replay from a file goes on past the refused line, as a different game. In
  `play xxxxx --board 7x1`, the lines `3,0 reply 0,0` and `0,0` give the builder 0,0.
- **Should hard positions give up sooner, or have a limit on memory?** They start well below README.md's
  million cells. `find xx/xx --board 200x200 --builder 100,100` is undecided after 78 s and 1.5 GB.
- **Should "Undecided" come before the effort is spent?** `find 1000-in-a-row` uses a quarter of it, and
  `find 32767-in-a-row --board 32767x1` reports 0 mask tests, though any one pair would do.
- **Should a game's picture keep a taken cell's label?** In `play 5-in-a-row --board 5x5`, `1,0 reply 0,0`
  leaves a lone `a` at 4,0. NOTES.md says that its partner is then outside the picture, but it's under the O.

## 2027-01-08, a second review, at cf23f2e
The code hasn't changed, so the bugs above still stand. Commands and times are as above.

### What I tried
I saw no wrong verdict and no panic. Both bugs are about time.
- Questions with a known answer: 192 positions made by playing a pairing's own pairs, and 4,299 replies from
  `openings`, each given back to `find`. It found a pairing for every one.
- One argument changed: 5- to 9-in-a-row on every board up to 34x34, both ways round, and 12 questions at 13
  efforts each. The verdicts agreed, and more effort never lost one. Adding a needless shape gave bug 2.
- 3,120 questions on small shapes with each `--turns`, to see whether they get settled. Whole families of up to
  4,655 shapes at once gave bug 1.
- Long thin boards, patches with a prime side, thousands of the defender's stones, and the largest `--effort`.
- A live game through a terminal, pipes and non-blocking pipes. Moves with a byte order mark and CRLF, a file
  cut short, a closed input, a folder as input, and an interrupted `openings`.

### Bugs, worst first
1. **`openings` ignores its half minute when it's given many shapes.** This needs no stones, large shape or
   large board, unlike bug 3 above. The braces make 256 shapes, each 4 cells across:

       ./pairings openings xxxx/{x,.}{x,.}{x,.}{x,.}/{x,.}{x,.}{x,.}{x,.}/xxx --board 19x19

   - Right: stop after about half a minute. README.md gives that for the default effort, and says that the
     effort covers all the moves. `find` gives up on the same shapes and board after 46 s.
   - Seen: still running after 25 minutes, when I stopped it. So was a run with the 369 octominoes. The 108
     heptominoes take 2 minutes.
   - To see it sooner, add `--effort 100`, which should take a third of a second. It takes 21 to 26 s, and
     leaves all 361 moves undecided.

2. **A shape that can't affect the game turns an instant answer into "Undecided".**

       ./pairings find 8-in-a-row 15-in-a-row --board 14x14

   - Right: a pairing at once. 15-in-a-row doesn't fit, and NOTES.md says that such a shape counts as defended,
     with no pairs. Asked alone, each of the two shapes gets its pairing within 2 ms.
   - Seen: "Undecided" and "Try more --effort" after 57 s, and again after 5 min 30 s with `--effort 50000`.
     `openings` answers none of the 196 moves, though without the second shape the defender holds, in 3 s.
   - Likewise, `find xxxxx 1001-in-a-row --board 1000x1000` is undecided after 96 s. `xxxxx` alone takes 20 ms.
   - It also happens with shapes that fit. `find xxxxxxx 9-in-a-row --board 14x14` is the short way to ask for 7
     in a row or column, or 9 on a diagonal. It's undecided after 46 s. The same game gets a pairing in 3 ms if
     `9-in-a-row` is replaced by `x/.x/..x/...x/....x/.....x/......x/.......x/........x`.

### For the owner to decide
- **Should "Undecided" on the endless board also suggest `--patch`?** NOTES.md says that the search only chooses
  patches of up to 256 cells, but the answer just says "Try more --effort".
  `find x.......x.......x.......x.......x` is undecided after 81 s, and after 3 minutes with twice the effort.
  With `--patch 32x32`, it finds a pairing in under 0.1 s.
- **Should `openings` write each answer at once to a file, as it does to a terminal?** Stopped after 25 s,
  `openings xxxx./...xx --board 8x8` had shown 21 answers on a terminal. With `> answers`, the file was empty.
