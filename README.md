# Phrases and Shuffled Translations

A workbench for writing a classic linguistics puzzle: a dozen phrases in an unknown language, with their translations out of order. It shows whether the evidence allows a second answer, and suggests a phrase that would rule that answer out.

It's a web page with no server, written in Stet, whose pages are experimental. It has been tried only in Chromium.

    stet run --watch                  # serves it at http://127.0.0.1:8080
    stet prove --thorough             # proves the claims
    stet test --thorough --scripts    # runs the tests
    stet release                      # writes the site to site/dist

## Limits

- **Capitals never count.** A language in which q and Q are different sounds has its pieces merged, and Turkish İp and ip are kept apart.
- **Other cuts aren't evidence, and nor is word order except between parts that have roles,** so "Unambiguous" allows for neither, as "What counts as a solution" explains.
- **A suggestion's English is a guess,** as the page says, and one press adds it unchecked. It's the translation of the row that it was made from, with one word replaced or dropped, so it can be wrong, as in "mouses". If that word can't be found, or its tag is used more than once in the row, it's just the new tags, as in "dog see dog plural".
- **A clash can be missed, or put on a later pair,** in a contrived puzzle, such as one with many rows of 24 pieces that share a few meanings. The page tries meanings for each pair for only so long, and then lets it stand. A search that finishes still rules those pairs out, and the board shows a dead end.
- **A shuffle goes by the key as it stands.** If the search has yet to find a solution that keeps her pairs, the key may change when it does, and Print then says if any translation is beside its phrase.
- **A browser that's killed may lose its latest saves,** up to a minute of them.
- **A browser has no lock on its storage,** so if two tabs save within a few milliseconds, one of the two changes may be lost.
- A tag that's typed and not entered is lost in a reload. Going to another window enters it.
- Right-to-left words run backwards where she cuts them.
- With storage full, a reload says that an unsaved puzzle was deleted in another tab.
- "New phrase" and "New translation" can hide rows, especially after a long paste.
- A suggestion spells her pieces in small letters, can read the same as a row that's there, and can let in more solutions than it rules out.
- "…" and "¿" are part of a piece, and a handout can't have a real hyphen, a dash or a silent piece.
- Opening another puzzle ends Redo, so a new puzzle that was undone is gone.
- A puzzle that's "Not ready to check" is still searched, with no Stop.
- A hand-made link with pasted hyphens can be far past the size limits, and pause the page for seconds.

## Using it

1. **Write.** Enter phrases, and divide their words with hyphens or by pressing between two letters. The hyphens and dashes that a word processor pastes, U+2010 to U+2014, and the minus sign count as the keyboard's. Enter translations, and correct the tags that the page guesses. A tag that's needed twice is entered again, or repeated with its + button. In a sentence, give each tag a role from the menu on its chip, starting with the verb. "Clear roles" takes a row's away.
2. **Pair.** Pick a phrase and then its translation. The page narrows what each piece could mean, and draws the pairs that are forced as dashed threads. *Step by step* takes one step from your pairs, as a person would. *Look ahead* uses the search.
3. **Mend.** The verdict follows every edit. If there's a rival solution, compare it with yours on the board, and add the suggested phrase.
4. **Print.** Shuffle the translations, and print a handout and its key. A shuffle leaves none beside its phrase, going by the key, or by her pairs if there's no key yet. The key doesn't depend on the order of the translations, so after a shuffle it gives the same translations and meanings. A shuffle makes no pairs and chooses no meanings.

A tag field gives just the tag that she typed, whether she ends it with Enter, a comma or by leaving the field.

- Its list offers the puzzle's tags that contain her text, the row's own among them. She takes one by pressing it, or with the arrow keys and Enter.
- A semicolon ends a tag too. Neither ends one inside double quotes that open a word, or if it was in the tag when she opened it, as in "1,000". A pasted list is entered at once, and may also be divided by tabs or lines.
- Pressing a tag, or Backspace in the empty field, opens it to be corrected, and Escape puts it back. Correcting it to nothing removes it, and leaving it as it was, capitals aside, is no change.
- Entering a tag that the row has adds one more use of it, with no role. A correction turns each use into the new tag, with the role that it had, even if the row has that tag already. One Undo takes either back.
- A list that's pasted into a correction takes the place and role of each use. If the list still has the opened tag, the others are just added.

Ctrl+Z does just what Undo does, and Ctrl+Shift+Z what Redo does, wherever the focus is, apart from in the help. The exception is a field with text that she hasn't yet entered: a new row, a tag, a correction or a suggestion's English. There they're the browser's own, and change only that text.

Puzzles are saved in the browser, the last 200 changes can be undone, and a link carries a whole puzzle. A new row or a suggestion's English that's typed and not yet added is saved too, and stays in its field whichever puzzle is open. If the saved puzzles can't be read, the page says so, and keeps their text. The Puzzles menu has six examples, of which Hanu has whole sentences.

The Puzzles menu gives each saved puzzle's verdict below its name, in the words, icon and color of the verdict's heading. "Ambiguous" also gives the number of solutions.

- The open puzzle's line follows its heading, so it also follows Stop and "Keep searching".
- The others are searched while the menu is open, and say "Searching…" until then. Closing the menu loses no progress, and a long search doesn't hold up a short one.
- Those searches pause at the same limits as any other, and then say "Search interrupted", as Babel does. To go further, she opens the puzzle. If its search finishes there, the menu keeps that verdict.
- They run in a worker, so that the page keeps responding, though 30 of the largest puzzles can take a minute or more to fill in. If the worker's script can't be loaded, as when she's offline, they run on the page as the open puzzle's does.
- No verdict is saved, so they're worked out again after a reload. A line never gives the verdict of an earlier version of its puzzle, whichever tab changed it.
- Looking at the menu changes no puzzle, nor which one is open, nor what Undo and Redo would do.

Tabs share the saved puzzles, and each keeps its own open one, also through a reload.

- A new tab without a link starts on the puzzle last opened. So does a tab whose puzzle was deleted in another, and it says so.
- Two tabs on one puzzle show each other's edits. Opening an example, a link or a new puzzle goes to a saved one that's just the same, if there is one, so two tabs that both start a blank puzzle are on the same one.
- Undo and Redo take back only this tab's changes. They stop at one whose puzzle another tab has since changed, or that would go back to a puzzle that's been deleted.
- Each tab has its own text that's not yet added. A new tab starts with what was last typed in each field.
- An edit to a puzzle that another tab has changed in the same instant is refused, and the page says so.

## What counts as a solution

The brief leaves these open, so they were decided here.

- Each piece means exactly one tag, and a phrase's pieces supply its translation's tags, each as often as it's listed. A piece with two meanings at once needs one tag for both, such as `my.plural`.
- Different pieces mean different things, unless "Pieces may share a meaning" is on.
- Pieces with the same spelling are the same piece, whatever their capitals, and so are tags, even in a link. Capitals are Unicode's usual ones, so I goes with i, and not with Turkish ı.
- The order in which tags are listed is never evidence. Without roles, "dog sees cat" and "cat sees dog" have the same tags, so the page reports them as a rival that no extra phrase can rule out. It tells her to give them roles whenever either of the two has none, even if word order is free.
- The pieces and tags are taken as given. A solver who divides the words differently may find an answer that the page can't.
- A solver sees no tags or cuts. So if they allow one solution, but two phrases or two translations read the same, capitals, extra spaces and a phrase's punctuation aside, the verdict is "Ambiguous on paper". Counts of solutions leave such swaps out.
- Two solutions are rivals if they differ in a pair or in a meaning.
- Tags are guessed once, and rewording never changes them. A translation needs checking while its words differ, capitals and extra spaces aside, from those it had when it was added or its tags were last changed or confirmed. Its row is marked, and "Tags are right" confirms it. Another use of a tag is a change, and so is a change of role. The mark is saved, travels in a link and follows Undo.
- A puzzle with a blank row, an untagged translation, one that needs checking or one with roles on only some of its tags gets no verdict, rivals or suggestions, and its key is only "A possible answer". The last two are the last reasons to be given, in that order.
- A chosen meaning counts for nothing while its piece or tag is edited away, and counts again if that comes back.
- A pair clashes just if no meanings suit it, roles included, together with her earlier pairs that don't clash. Rows that aren't paired and meanings that she has chosen don't count, so this works in a half-written puzzle too.
- The verdict ignores the writer's pairs, since a solver won't have them. They only say which solution is hers.

A puzzle holds 26 phrases, 24 pieces or tags in a row, and 150 different ones. Near those limits, the page can take a second or so to answer a key, and a search can run for a minute, or for several with roles. A search pauses after 500 solutions or 10,000 steps, and goes on when it's asked to.

A saved or linked puzzle that's past those limits only because of its pasted hyphens still opens, though it may be slower. It takes any edit that doesn't put it further past them.

On a large puzzle, suggestions are chosen by a sample of the rivals, so a better one may be missed, and they don't say how many solutions would be left. The count of rivals that one rules out is always exact.

### Roles

- Each use of a tag may have a role: subject, verb, object or other. A translation's tags with the same role are a part, and that goes for "other" too.
- In a solution, each part is said by one or more whole words that stand together, and whose pieces supply just that part's tags, in any order. A translation with no roles asks nothing of its phrase's words.
- All phrases put their parts in one order, skipping those they lack, and any order will do. With "Word order is free" on, each has its own. Several orders that fit one solution don't make more.
- Giving "verb" to a tag in a row with no roles makes the tags before it the subject, and those after it the object. A tag whose spelling is corrected keeps its role, and a new or repeated one has none.
- While only some of a row's tags have roles, the board and the key treat it as a row with none.
- Roles and the switch are saved, travel in a link, follow Undo and survive a shuffle.
- Step by step uses roles too, and takes the word order only from the phrases that are paired.
- A pair that its own words and roles rule out is a clash, and the page says that roles are why. So is one that leaves her earlier pairs no one word order. They aren't blamed if its pieces couldn't supply its tags anyway.
- The key and the comparison with a rival give the word order if exactly one order of the roles in use fits, and otherwise say that it isn't settled, or is free. The solver's sheet shows neither roles nor order.
- A suggestion made from a row with roles has them too, in an order that fits her answer. It rules out a rival if that rival, with the new pair added, is no longer a solution. One that puts a piece to a job that it's never had, such as a noun for a verb, is doubtful.

### Punctuation

- Any run of . , ; ? and ! at the end of a word, or standing by itself, is no part of a piece, in older puzzles too. Inside a word, even before a hyphen, these are letters like any other.
- A meaning that was chosen for "lo." in an older puzzle goes to "lo", unless that has its own.
- It's kept when she cuts a word, and is printed. It isn't evidence. A translation's punctuation is still part of its wording.
- A suggestion has the opening capital and closing mark of the phrase that it was made from, and its translation has those of that phrase's translation.

## The rules, and how they're kept

The definition of a solution is `solves`, in site/src/rules/puzzle.stet.

**Proved about the search and the verdict:**

- The search is given just the writer's puzzle: its rows in order, its two switches, and the roles of each row that has them all. When it's asked to keep her pairs and chosen meanings, it holds just those fixed.
- Every reported solution pairs each phrase with exactly one translation, gives each piece one meaning throughout, and keeps the roles. That's checked on each before it's listed, by a check that's proved right. None is listed twice.
- A search that has finished has found every solution, whatever its word order. A search that's allowed to go on does finish, though that may take far too long to wait for.
- A puzzle is called "Unambiguous" only if a search of this very puzzle has finished, had no help from her pairs, and found the one solution that exists. It also has no blank row, no translation that needs checking, no row with only some of its roles, and no two rows that are printed exactly alike.
- Only such a puzzle has its key headed "The answer". Every other gets a warning on the Print screen.
- When the verdict is that there's no solution, or an exact number of them, that's right too. An unfinished search never gives such a verdict, and counts as interrupted if it was paused or stopped.
- A verdict that the Puzzles menu keeps is given only for the very version of the puzzle that it was found for, and has that version's number of solutions. The menu goes on searching while any puzzle is still "Searching…". That each does get its verdict, and that a long search doesn't hold up a short one, is only tested.
- The order in which a translation lists its tags makes no difference to the solutions. That's proved once the tags have been turned into numbers, and only tested for the tags as she types them.

**Proved about pairs, rivals and suggestions:**

- Nothing is paired with two things.
- As long as some solution keeps her pairs and chosen meanings, nothing that it needs is crossed out, every forced pair is in it, and no dead end or clash is shown.
- Even if there's no such solution, as in a half-written puzzle, no pair is called a clash if some meanings suit it and all her earlier pairs. That the earlier pairs that clash are left out of this, and that no clash is missed, is only tested.
- The answer and its rivals are solutions, and after a finished search they're all that there are. The answer is called hers only if no other solution keeps her pairs and meanings.
- "I mean the rival" and "I mean the first" change only her pairs and meanings, and leave exactly that solution keeping them.
- A word order is called settled just if exactly one order of the roles in use fits the solution, and is then that one.
- An extra phrase is taken to rule out a rival just if that rival, with the new pair added, is no longer a solution. If the rival misreads the new phrase's tags, no other pairing can save its meanings. When the short search behind a suggestion gives a number of solutions, that's right for the puzzle that it searched. Giving the phrase its roles, writing it out and adding it to her puzzle is only tested.

**Proved about editing and saving:**

- Rewording a translation changes no tags or roles, and the page remembers which words they were given for.
- Adding a tag gives the row one more use of it, with no role. Correcting a tag turns each of its uses into the new one. Both keep every use and its role, change no words and no other row, and clear the mark that the row needs checking. Adding a blank, or leaving an opened tag as it was, changes nothing. Removing a tag, correcting it to a pasted list, tidying what she typed, and the other ways of clearing the mark are only tested.
- Giving a tag a role gives it that role, and changes no words, no tags and no other row. What happens to the roles of the row's other tags is only tested.
- Opening an example or a link removes no saved puzzle. An edit, a deletion or an Undo changes only the puzzles that it names, and only if they're just as its tab saw them. That it names the right one, and is applied to the newest save, is only tested.

**Where the proofs stop:**

- They're about a translation's tags, and not its English. Nothing checks that the two say the same, even in a suggested row, so a puzzle that's "Unambiguous" can still be wrong on paper.
- They begin once text has been cut into pieces. So these are only tested: which pieces and words a phrase has, what's punctuation, how a phrase is printed, which spellings are the same, which rows differ only by capitals, spaces or punctuation, which rows and roles count as in use, and which of several unfinished rows is reported. The code and its claims share the helpers that decide these, which are those in spelling.stet, `word_starts`, `Translation.has_all_roles`, `Parts.of`, `Grammar.uses` and `Draft.first_gap`.
- They end before the screen. It's only tested that the page hands the proved code the right puzzle, its searches and any interruption, and shows what comes back. Of a verdict's words, only "Unambiguous", "The answer" and Print's warning are proved to appear when they should. That an interrupted search says "Search interrupted", for example, is only tested.
- They'd all hold if the page crossed out nothing, and never called an answer hers. That it does find forced pairs, clashes and her answer is only tested.
- They say nothing about code that crashes. Turning a puzzle into numbers is proved not to, but the search is only tested for that.

**Checked at run time:** the size limits, at each edit and when a link is opened, though a link's pasted hyphens don't count towards them; that a saved or linked draft has no repeated id and pairs nothing twice; that no two saved puzzles have the same id; and that what she adopts solves the open puzzle.

**Only tested:**

- That Look ahead crosses out all that it can, and that a suggestion rules out the rivals that it says it will. These and the search are compared with a slow solver on generated puzzles of 10 pieces and 12 phrases, and the search also with 26 phrases. That solver is compared with brute force on puzzles of 4 pieces.
- That `solves` says what "Roles" does. The slow solvers give each word a role in every way, and are compared with the search, Look ahead, suggestions and the clashes of a lone pair of up to 9 pieces.
- That a pair clashes just when it should, against trying every meaning, on drawn puzzles of up to 12 rows and 8 pieces with slips in their tags and roles.
- Which suggestion is chosen. The page doesn't know the language's grammar, so a suggestion may be ungrammatical. Its English is read back against its tags, on drawn rows of nouns with irregular plurals.
- That a search pauses at 500 solutions and at 10,000 steps, and that the page says so then and after Stop.
- That the page keeps responding at the size limits, with roles and without, which the scripts in test/ time in Chromium. That a puzzle with no roles is as fast as it was before them was measured by hand.
- That the Puzzles menu opens at once and the page keeps responding with 30 such puzzles saved, which a script times too, and that looking at the menu changes nothing that's stored, nor Undo and Redo.
- That an edit changes the row that it names, and that pairs stay with their rows, against a model that has no ids.
- That two tabs keep their own puzzles and their own Undo, against a model of both, and that a tab erases nothing that it has yet to hear of.
- That a tag field hands on just what she typed, however she ends it and whatever the other rows have, and that one Undo takes it back. Both are tried on drawn words, many of which contain each other.
- That Ctrl+Z and Ctrl+Shift+Z do what the buttons do, from each kind of control, and change nothing else from a field whose text is yet to be entered. Those tests run in Chromium.
- That a shuffle keeps the key, with no translation beside its phrase, on drawn puzzles whose searches may be unfinished.
- Guessing tags and roles, tidying a link or a saved puzzle, keeping text that hasn't been added, and the reason that's given for a clash.
- What the page draws and says, and storage, undo, links and printing. Page tests read back the verdicts, the menu's lines, threads, glosses, tips, rivals, suggestions, roles, word orders, answer key and its warnings.

## The code

| In site/src | What it has |
|-|-|
| rules/ | Puzzles as numbers: solutions, roles, narrowing, clashes, the search and their proofs |
| writing/ | Puzzles as words: the draft, its spelling, numbering and standing, suggestions, examples, links, and the shelf with the steps that change it and the survey of its verdicts |
| state/ | What's open and saved, and the searches that are running |
| views/ | What's drawn, with the page tests |

The page uses Stet's look, icons, tabs, menus, dialog, toasts, tooltips, shortcuts, the combobox's list, list_keys, data_table and sortable. The tag field isn't a MultiSelect, whose Enter takes the first option, and which doesn't report a tag that's entered again. The page leaves out extra/undo, which puts back whole versions and can't show what its next step would do, where a tab has to take back just its own change, and only if no other tab has overtaken it. It also leaves out extra/panes, since its columns have to stack on a phone and needn't be resized, and extra/diff_view, which compares texts where a rival differs in its pairs. The board is two lists and a drawing, because threads have to run between its rows.
