# Phrases and Shuffled Translations

A workbench for writing a classic linguistics puzzle: a dozen phrases in an unknown language, with their translations out of order. It shows whether the evidence allows a second answer, and suggests a phrase that would rule that answer out.

It's a web page with no server, written in Stet, whose pages are experimental. It has been tried only in Chromium.

    stet run --watch                  # serves it at http://127.0.0.1:8080
    stet prove --thorough             # proves the claims
    stet test --thorough --scripts    # runs the tests
    stet release                      # writes the site to site/dist

## Using it

1. **Write.** Enter phrases, and divide their words with hyphens or by pressing between two letters. Enter translations, and correct the tags that the page guesses.
2. **Pair.** Pick a phrase and then its translation. The page narrows what each piece could mean, and draws the pairs that are forced as dashed threads. *Step by step* takes one step from your pairs, as a person would. *Look ahead* uses the search.
3. **Mend.** The verdict follows every edit. If there's a rival solution, compare it with yours on the board, and add the suggested phrase.
4. **Print.** Shuffle the translations, and print a handout and its key.

Puzzles are saved in the browser, every change can be undone, and a link carries a whole puzzle. The Puzzles menu has five examples.

## What counts as a solution

The brief leaves these open, so they were decided here.

- Each piece means exactly one tag, and a phrase's pieces supply its translation's tags, each as often as it's listed. A piece with two meanings at once needs one tag for both, such as `my.plural`.
- Different pieces mean different things, unless "Pieces may share a meaning" is on.
- Pieces with the same spelling are the same piece, whatever their capitals.
- Order isn't evidence. "Dog sees cat" and "cat sees dog" have the same tags, so the page reports them as a rival that no extra phrase can rule out.
- The pieces and tags are taken as given. A solver who divides the words differently may find an answer that the page can't.
- Two solutions are rivals if they differ in a pair or in a meaning.
- The verdict ignores the writer's pairs, since a solver won't have them. They only say which solution is hers.

A puzzle holds 26 phrases, 24 pieces or tags in a row, and 150 different ones. Near those limits, a very ambiguous puzzle can take half a second to answer a key. A search pauses after 500 solutions or 10,000 steps, and goes on when it's asked to.

## The rules, and how they're kept

The definition of a solution is `solves`, in site/src/rules/puzzle.stet. The proofs are about calls that return, so that the search ends is only tested.

**Proved, for every puzzle:**

- Every solution that the search reports pairs each phrase with exactly one translation, and gives each piece one meaning throughout. Each is put through a proved check before it's listed, and none is listed twice.
- The search never loses a solution. Once it has finished, it has found them all.
- The verdict is "unambiguous" only if the search has finished, was of this very puzzle, had no help from the writer's pairs, and found the one solution that exists. "No solution" and an exact count are right too. A search that hasn't finished gives none of these three.
- No meaning or pair is crossed out if a solution that keeps the writer's pairs and chosen meanings needs it. So a forced pair is in every such solution, and a dead end is never a false alarm.
- If a rival misreads an extra phrase, no pairing of the longer puzzle works with that rival's meanings.
- When the pieces and tags are numbered, equal names get the same number and different names don't.
- Nothing in a draft is paired with two things, and opening an example or a link removes no saved puzzle.

**Only tested:**

- That the search ends, and that Look ahead crosses out all that it can. Both are compared with a brute-force solver on small generated puzzles.
- Which suggestion is chosen, and what it says it will do, against the same solver. The page doesn't know the language's grammar, so a suggestion may be ungrammatical, and its English is a guess to edit.
- Reading pieces from typed text, guessing tags, and which pair is blamed for a clash.
- All that the page draws and says, including that an interrupted search says so, and saving, undo, links and printing. Page tests read back the verdicts, threads, glosses, rivals, suggestions and answer key.

## The code

| In site/src | What it has |
|-|-|
| rules/ | Puzzles as numbers: solutions, narrowing, the search and their proofs |
| writing/ | Puzzles as words: the draft, its spelling, suggestions, examples and links |
| state/ | What's open and saved, and the searches that are running |
| views/ | What's drawn, with the page tests |

The page uses Stet's look, icons, tabs, menus, dialog, toasts, tooltips, shortcuts, MultiSelect, data_table, sortable and undo. It leaves out extra/panes, since its columns have to stack on a phone and needn't be resized, and extra/diff_view, which compares texts where a rival differs in its pairs. The board is two lists and a drawing, because threads have to run between its rows.
