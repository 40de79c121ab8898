# Reviews

## 2027-01-09, of 0d5f0fe

I drove the built page in Chromium, with real key and mouse events.

- I compared it with a solver of my own on 360 drawn puzzles, with and without roles, shared meanings and free word order. Every verdict and menu line agreed, and so did each count that was promised for the 141 suggestions that I added. So did the forced pairs and dead ends of 119 more.
- Puzzles of 12 and 26 ordinary sentences got their verdicts within a second.
- I also tried odd text, hand-made links, an input method, two tabs, Back after another tab's edit, damaged and full storage, deleting and bringing back, printing, and 30 saved puzzles on a phone's screen.

I found no wrong count of solutions. The bugs are all in editing and showing a puzzle.

### Bugs, worst first

1. **Ctrl+Z after removing a tag takes back an earlier edit in another row.**
   - Input: in Tavuli's Write stage, type "n" at the end of phrase 1. Press × on A's tag "bird", and then Ctrl+Z.
   - Right: "bird" comes back, since Ctrl+Z is the page's Undo and that was her last change. Phrase 1 stays "na-mulan".
   - Seen: "bird" stays removed. Phrase 1 goes back to "na-mula" and is saved so, and Redo is disabled. After entering a tag, Ctrl+Z doesn't take that back either, and by the third press it's erasing what she typed in phrase 1.
2. **Shuffling an ambiguous puzzle changes its key, and leaves translations beside their phrases.**
   - Input: in a new puzzle, write "ka mi", "ka lo" and "ka", with "big dog", "small dog" and "dog". Make no pairs. In Print, show the key and shuffle.
   - Right: none is beside its phrase, since README.md says "A shuffle leaves none beside its phrase, going by the key".
   - Seen: after 9 of 20 shuffles, Print said "1 translation is beside the right phrase". After 9 of the 20, the key had also gone from "mi big" to "mi small". Tavuli with no pairs had one beside its phrase after 4 of 20 shuffles, and Babel had some every time.
3. **A tag that's typed and not yet entered is lost in a reload.**
   - Input: in Write, type "plural" in A's tag field, and reload.
   - Right: it's still in the field, since README.md says "Text that's typed and not yet added is saved too". Text in "New phrase" is.
   - Seen: the field is empty, and A has no such tag.
4. **Right-to-left words are shown backwards.**
   - Input: the phrases "כלב גדול." and "كتاب-ي".
   - Right: their letters run from right to left, as in the phrase's own field, and the full stop is printed at the sentence's end.
   - Seen: in the strip where she cuts words, the letters run from left to right, so each word is spelled backwards. The handout puts the full stop at the right, before the first word.
5. **A puzzle that couldn't be saved is said to have been deleted in another tab.**
   - Input: with one tab open and the browser's storage full, start a new puzzle, add a phrase and reload.
   - Right: the page says that it wasn't saved, as it did before the reload, or says nothing.
   - Seen: "The puzzle that you had open was deleted in another tab".

### For the owner to decide

README.md allows each of these, but they could hurt a writer.

- **A suggestion's English can contradict its phrase, and the puzzle is then "Unambiguous".** Write "mo sa mo-n" for "the child sees the children" (child, see, child, plural), and "mo-n ke" for "the children sleep" (child, plural, sleep). Add "mo ke", "tu ke" and "li ke" for the child, the dog and the cat sleeping, each with its noun and "sleep". The first suggestion is "tu sa tu-n", tagged dog, see, dog, plural, but worded "the dog sees the children". One press adds it, and the key is "The answer" to a handout that can't be solved. README.md calls the English a guess, but the page doesn't. Should the added row need checking?
- **A change of role clears the mark on a reworded row.** In Hanu, reword C to "The cat sleeps." and press its "Clear roles". The verdict is "Unambiguous", though C is still tagged "dog".
- **Rows that a solver can't tell apart can be "Unambiguous".** That goes for the translations "you read" and "you read." with different tags, and for two phrases that differ only by an unseen soft hyphen.
- **A suggestion that promises "exactly one solution" can give "Ambiguous on paper".** With "u-cheza" for "you play" in the puzzle, it offered "u-m-cheza" for a plural "you play".
- **Some spellings give a false "No solution".** "qa" and "Qa" are one piece, and so are "ma" and "ma?" with a glottal stop. "ka…" and "¿ka?" aren't the piece "ka". A dash that stands alone, as in "ka — mi", is left off the handout.
- **Saves can be lost with no notice.** Killing Chromium lost a puzzle that was started 10 seconds before. When a script made two tabs save different puzzles in the same millisecond, 10 of 20 edits were lost.
- **Pasted hyphens take a link past the size limits.** One with 3,000 pieces in a phrase opened, and paused Write for 6 seconds.

## 2027-01-09, a second look, of 4928f86

The code is as it was for the review above, so I looked elsewhere, again in Chromium.

- I opened 2,769 drawn puzzles of 8 to 20 ordinary rows with every pair made, over half of them with one tag changed, and read their clashes and advice. The slowest took 7 seconds. I didn't check their counts of solutions.
- About 21,000 random presses, double presses, keys and pastes, on a wide screen and a phone's, crashed nothing.
- I also tried moving rows by mouse and keyboard, tabbing through Write, pasting past the limits, blocked storage, switching tabs in the middle of a tag, a PDF of 26 rows, taking Babel to 10,500 solutions, and adding its suggestions until it was "Unambiguous".

None of the bugs below gives a wrong verdict or loses a puzzle.

### Bugs, worst first

1. **The verdict says to see which pair clashes, and none does.**
   - Input: in Orrem, correct translation I's tag "plural" to "my". Make the intended pairs, 1–D, 2–G, 3–B, 4–I, 5–A, 6–E, 7–C, 8–F and 9–H.
   - Right: a pair clashes. 4–I needs "ler" to mean "my", and 5–A needs it to mean "plural". The verdict says "Make the pairs that you intended, and see which clashes", and README.md allows a missed clash only from roles, in a contrived phrase.
   - Seen: all nine threads are drawn as good pairs, with Look ahead too, so nothing points to the mistake. That's so for 11 of the 70 changes of one tag that I tried and that leave Orrem with no solution. It was also so for 61 of the 1,411 drawn puzzles with no solution, all 61 with shared meanings and no roles.
   - It can happen without shared meanings too. Pair "ka mi lo" with "my big dog", and "ka mi su" with "my red cat". Both "ka" and "mi" are glossed "my", and no pair clashes.
2. **Two rows with no roles are said to have roles that don't help.**
   - Input: in Hanu, press "Clear roles" on E and on K. Any puzzle is in that state while she has given roles to other rows, and not yet to two with the same tags.
   - Right: "Give their tags roles", as it says when no row has any. Giving "verb" to E's "see" is enough to make the puzzle "Unambiguous".
   - Seen: "No extra phrase can help while translations E and K have the same tags, since their roles don't tell them apart. Change one of them." So she's told to rewrite a sound puzzle.
3. **The field for a new row covers the rows that she's editing.**
   - Input: in a window of 1366 × 768, paste 65 lines into a new puzzle's "New phrase", and press Enter.
   - Right: she can reach the 26 rows that were added, and remove some to make room for the rest.
   - Seen: the 39 lines that are left cover the whole list, however she scrolls, so no row can be seen or pressed. They cover Kesh's phrases too, also after a reload, until she deletes them.
   - The empty field hides a row too. In that window, press Tab from Tavuli's phrase 1 to phrase 7. The focus is then out of sight behind "New phrase", as it is at translation F and the tags of J.

### For the owner to decide

- **A suggestion respells her pieces in small letters.** Pair "tlhIngan Hol", "tlhIngan Duj", "Qel Duj" and "yaS pu" with "Klingon language", "Klingon ship", "doctor ship" and "officer phaser". The suggestion is "yas hol", and the handout prints that below "yaS pu". Names go the same way, as in "lo pedro" for "big pedro". Should it keep her spelling?
- **Looking at another window enters half a tag.** Type "plu" in a tag field, go to another tab, come back, and type "ral" and Enter. The row has the tags "plu" and "ral". Is that "leaving the field"?
- **Opening another puzzle ends Redo.** Undo back past "New puzzle", which takes that puzzle off the list, and then open an example. The puzzle is gone for good, with no notice.
- **A puzzle that's "Not ready to check" is still searched, and has no Stop.** One of the largest, with a reworded row, was searched for 37 seconds.
- **A handout can't have a real hyphen or a silent piece.** "anak-anak" is printed "anakanak", and "mula-∅" is printed "mula∅", which gives the piece away.
