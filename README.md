# Phrases and Shuffled Translations

This page helps you write a classic linguistics puzzle: a dozen phrases in an unknown language, with their translations out of order. It tells you whether your evidence allows a second answer, and suggests a phrase that would rule that answer out.

## Running it

It's a web page with no server, written in Stet.

    stet run --watch                  # serves it at http://127.0.0.1:8080
    stet prove --thorough             # proves the claims
    stet test --thorough --scripts    # runs the tests
    stet release                      # writes the site to site/dist

## Writing a puzzle

1. **Write.** Enter your phrases, and divide their words into *pieces*, with hyphens or by pressing between two letters. Enter the translations, which need one *tag* for the meaning of each piece. The page guesses the tags, and you correct them. In a sentence, give each tag a *role* from the menu on its chip, starting with the verb.
2. **Pair.** Pick a phrase and then its translation. The page narrows what each piece could mean, and draws the pairs that are forced as dashed threads. "Step by step" takes one step from your pairs, as a person would, and "Look ahead" uses the search. You can also choose a piece's meaning in the table of pieces.
3. **Mend.** The *verdict* follows every edit, and says how many solutions there are. If your answer has a *rival*, compare the two on the board, and add the suggested phrase.
4. **Print.** Shuffle the translations, and print a handout and its key.

The Puzzles menu has six examples to start from, of which Hanu has whole sentences.

### An example

Press "New puzzle". Enter each line on the left in "New phrase", and each on the right in "New translation".

    ka        a dog
    tu        a cat
    ka-mi     my dog
    ka-lo     your dog

The page tags each translation with its words, leaving out "a". The verdict is "Ambiguous", with 2 solutions.

Go to Pair, and press phrase 3 and then translation C, to say which solution you mean. The rival pairs 3–D and 4–C, since nothing shows which ending is which:

| Piece | Yours | Rival |
|-|-|-|
| mi | my | your |
| lo | your | my |

The page suggests "tu-mi", for "my cat". Press "Add this phrase", and the verdict becomes "Unambiguous".

Go to Print, press "Shuffle translations" and tick "Answer key". The handout lists ka, tu, kami, kalo and tumi. The key is headed "The answer". It gives each phrase's letter, which depends on the shuffle, and then the meanings:

    ka dog    tu cat    mi my    lo your

## What's proved, and what's only tested

The proofs go by one definition of a solution, which is `solves` in site/src/rules/puzzle.stet. [The rules](#the-rules) give it in words.

### Proved

**The search is right about your puzzle.** It's given just your rows, in order, your two switches, and the roles of each row that has them all. When it's asked to keep your pairs and chosen meanings, it holds just those fixed. Every solution that it reports pairs each phrase with exactly one translation, gives each piece one meaning throughout, and keeps the roles. That's checked on each solution, by a check that's proved right. No solution is listed twice, and a search that has finished has found them all, whatever their word order. A search that's allowed to go on does finish, though that may take far too long to wait for. Once tags have been turned into numbers, the order in which a translation lists them makes no difference.

**The verdict claims no more than the search has shown.** A puzzle is called "Unambiguous" only if a search of this very puzzle has finished, had no help from your pairs, and found the one solution that exists. It also has no blank row, no translation that needs checking, no row with only some of its roles, and no two rows that are printed exactly alike. Only such a puzzle has its key headed "The answer", and every other gets a warning in Print. A verdict of no solution, or of an exact number, is right too, and never comes from an unfinished search. If a puzzle is ready to check and its search was paused or stopped, it counts as interrupted.

**The Puzzles menu keeps no stale verdict.** One that it keeps is given only for the very version of the puzzle that it was found for, and has that version's number of solutions. The menu goes on searching while any puzzle is still "Searching…".

**The board never rules out a right answer.** Nothing is paired with two things. As long as some solution keeps your pairs and chosen meanings, nothing that it needs is crossed out, every forced pair is in it, and no dead end or clash is shown. Even in a half-written puzzle, no pair is called a clash if some meanings suit it and all your earlier pairs.

**Your answer and its rivals are solutions,** and after a finished search they're all that there are. The answer is called yours only if no other solution keeps your pairs and meanings. "I mean the rival" and "I mean the first" change only your pairs and meanings, and leave exactly that solution keeping them. A word order is called settled just if exactly one order of the roles in use fits the solution, and is then that one.

**An extra phrase is taken to rule out a rival** just if that rival, with the new pair added, is no longer a solution. If the rival misreads the new phrase's tags, no other pairing can save its meanings. When the short search behind a suggestion gives a number of solutions, that's right for the puzzle that it searched.

**Edits to a translation keep its tags and roles.** Rewording changes neither, and the page remembers which words they were given for. Adding a tag gives the row one more use of it, with no role, and correcting a tag to another turns each of its uses into that one. Both keep every use and its role, change no words and no other row, and clear the mark that the row needs checking. Adding a blank, or leaving an opened tag as it was, changes nothing. Giving a tag a role gives it that role, and changes no words, no tags and no other row. The two lists in which a row's tags and roles are saved give back just the row that they were made from.

**No change erases a puzzle that its tab hasn't seen.** Opening an example or a link removes no saved puzzle. An edit, a deletion or an Undo changes only the puzzles that it names, and only if they're just as its tab saw them.

### Where the proofs stop

- They're about a translation's tags, and not its English. Nothing checks that the two say the same, even in a suggested row, so a puzzle that's "Unambiguous" can still be wrong on paper.
- They begin once text has been cut into pieces. So it's only tested which pieces and words a phrase has, what's punctuation, how a phrase is printed, which spellings are the same, and which rows read the same. The same goes for which rows and roles count as in use, which unfinished row is reported, and which of your pairs are the earlier. The code and its claims share the helpers that decide these: those in spelling.stet, `tidy_tags`, `word_starts`, `Translation.has_all_roles`, `Parts.of`, `Grammar.uses`, `first_gap` and `pairs_made`.
- They end before the screen. It's only tested that the page hands the proved code the right puzzle, its searches and any interruption, and shows what comes back. Of a verdict's words, only "Unambiguous", "The answer" and Print's warning are proved to appear when they should. That an interrupted search says "Search interrupted", for example, is only tested.
- They'd all hold if the page crossed out nothing, and never called an answer yours. That it does find forced pairs, clashes and your answer is only tested.
- They say nothing about code that crashes. Turning a puzzle into numbers is proved not to, but the search is only tested for that.

A few rules are checked as the page runs. It checks the size limits at each edit and when a link is opened, though a link's pasted hyphens don't count towards them. It also checks that a saved or linked puzzle has no repeated id and pairs nothing twice, that no two saved puzzles have the same id, and that a solution which you adopt solves the open puzzle.

### Only tested

**Slow solvers check the reasoning.** They show that Look ahead crosses out all that it can, that a suggestion rules out the rivals that it says it will, and that `solves` says what the rules about roles do, for which they give each word a role in every way. They run on drawn puzzles of 10 pieces and 12 phrases, or 26 for the search, and are themselves compared with brute force on puzzles of 4 pieces. That no clash is missed, and that earlier clashes are left out of later ones, is tested by trying every meaning, on puzzles of up to 12 rows and 8 pieces with slips in their tags and roles. A lone pair's clash of roles is tested with up to 9 pieces.

**Models check the editing.** One that has no ids shows that an edit changes the row that it names, and that pairs stay with their rows. One of two tabs shows that each keeps its own puzzle and its own Undo. Other tests show that a change is applied to the newest save, and erases nothing that its tab has yet to hear of.

**Drawn inputs check some smaller rules.** A tag field hands on just what you typed, however you end it, and one Undo takes it back. The order in which you list tags is no evidence. A shuffle keeps the key, even if the search is unfinished. A suggestion's English says its tags, in rows of nouns with irregular plurals.

**Chromium checks the speed and the undo keys.** The scripts in test/ show that the page keeps responding at the size limits, with roles and without, and that the Puzzles menu opens at once with 30 such puzzles saved. Ctrl+Z and Ctrl+Shift+Z are tried from each kind of control.

**Ordinary tests check the rest.** They cover which suggestion is chosen, and how it gets its roles, is written out and is added. They cover guessing tags, what a new role does to a row's other roles, removing a tag, correcting one to a pasted list, and the other ways of clearing a row's mark. They cover the reason that's given for a clash, where a search pauses, and that every puzzle in the menu gets its verdict, with no long search holding up a short one. They also cover storage, text that's not yet added, links, older puzzles, Undo and printing, and read back what the page draws and says.

## The rules

SPEC.md leaves these open, so they were decided here.

### What counts as a solution

A solution gives each phrase its own translation, and each piece exactly one tag. A phrase's pieces have to supply its translation's tags, each as often as it's listed. So a piece with two meanings at once needs one tag for both, such as `my.plural`. Different pieces mean different things, unless "Pieces may share a meaning" is on. Two solutions are rivals if they differ in a pair or in a meaning.

The order in which tags are listed is never evidence. Without roles, "dog sees cat" and "cat sees dog" have the same tags, so the page reports a rival that no extra phrase can rule out. It tells you to give them roles whenever either of the two has none, even if word order is free.

### Roles and word order

Each use of a tag may have a role: subject, verb, object or other. A translation's tags with the same role are a *part*, and that goes for "other" too. In a solution, each part is said by one or more whole words that stand together, and whose pieces supply just that part's tags, in any order. A translation with no roles asks nothing of its phrase's words. While only some of a row's tags have roles, the board and the key treat it as a row with none.

All phrases put their parts in one order, skipping those that they lack, and any order will do. With "Word order is free" on, each phrase has its own. Several orders that fit one solution don't make more solutions. The key and the comparison with a rival give the word order if exactly one order of the roles in use fits, and otherwise say that it isn't settled, or is free.

Giving "verb" to a tag in a row with no roles makes the tags before it the subject, and those after it the object. "Clear roles" takes a row's roles away.

### Spelling and punctuation

Pieces with the same spelling are the same piece, whatever their capitals, and so are tags, even in a link. Capitals are Unicode's usual ones, so I goes with i, and not with Turkish ı. The hyphens and dashes that a word processor pastes, U+2010 to U+2014, and the minus sign count as the keyboard's hyphen.

Any run of . , ; ? and ! at the end of a word, or standing by itself, is no part of a piece. It's kept when you cut a word, and is printed, but it isn't evidence. Inside a word, even before a hyphen, these marks are letters like any other. A translation's punctuation is part of its wording.

### The verdict

The verdict ignores your pairs, since a solver won't have them. They only say which solution is yours.

A solver sees no tags or cuts either. So if those allow one solution, but two phrases or two translations read the same, the verdict is "Ambiguous on paper". Capitals, extra spaces and a phrase's punctuation make no difference to that. Counts of solutions leave such swaps out.

A puzzle is "Not ready to check" if it has a blank row, an untagged translation, one that needs checking, or one with roles on only some of its tags. The last two are the last reasons to be given, in that order. Such a puzzle gets no rivals or suggestions, and its key is only "A possible answer".

### Pairs and clashes

A pair *clashes* just if no meanings suit it, roles included, together with your earlier pairs that don't clash. Rows that aren't paired and meanings that you have chosen don't count, so this works in a half-written puzzle too. The page says that roles are why if the pair's own words and roles rule it out, or if it leaves your earlier pairs no one word order, or some part no words to say it. Roles aren't blamed if its pieces couldn't supply its tags anyway.

Step by step uses roles too, and takes the word order only from the phrases that are paired. A chosen meaning counts for nothing while its piece or tag is edited away, and counts again if that comes back.

### Suggestions

A suggestion is made from one of your rows. It has the opening capital and closing mark of that phrase, and its translation has those of that phrase's translation. If the row has roles, so does the suggestion, in an order that fits your answer. One that puts a piece to a job that it has never had, such as a noun for a verb, is marked as doubtful.

### Tags

Tags are guessed once, and rewording never changes them. A translation *needs checking* while its words differ, capitals and extra spaces aside, from those that it had when it was added or its tags were last changed or confirmed. Another use of a tag is a change, and so is a change of role. The row is marked, and "Tags are right" confirms it.

A tag field gives just the tag that you typed, whether you end it with Enter, a comma or a semicolon, or by leaving the field. A comma or a semicolon doesn't end a tag inside double quotes that open a word, or if it was in the tag when you opened it, as in "1,000". A pasted list is entered at once, and may also be divided by tabs or lines. The field's list offers the puzzle's tags that contain your text, the row's own among them. You take one by pressing it, or with the arrow keys and Enter.

To use a tag twice, enter it again or press its + button. A new or repeated use has no role.

To correct a tag, press it, or press Backspace in the empty field. Escape puts it back. A correction turns each use into the new tag, with the role that it had, even if the row has that tag already. Correcting a tag to nothing removes it, and leaving it as it was, capitals aside, is no change. A list that's pasted into a correction takes the place and role of each use, but if the list still has the opened tag, the others are just added. One Undo takes back an addition or a correction.

### Shuffling and printing

A shuffle leaves no translation beside its phrase, going by the key, or by your pairs if there's no key yet. It keeps the roles and the switches, and makes no pairs and chooses no meanings. The key doesn't depend on the order of the translations, so after a shuffle it gives the same translations and meanings. The solver's sheet shows neither roles nor word order.

### Saving, links and Undo

Puzzles are saved in the browser, and a link carries a whole puzzle. Roles, the switches and the marks on reworded rows are saved, travel in a link and follow Undo like the rest. A new row or a suggestion's English that's typed and not yet added is saved too, and stays in its field whichever puzzle is open. If the saved puzzles can't be read, the page says so, and keeps their text.

Puzzles and links from older versions of the page still open, under today's rules of spelling. A meaning that was chosen for "lo." goes to "lo", unless that has its own. A puzzle that's past the size limits only because of its pasted hyphens takes any edit that doesn't put it further past them.

Ctrl+Z does just what Undo does, and Ctrl+Shift+Z what Redo does, wherever the focus is, apart from in the help. The exception is a field with text that you haven't yet entered: a new row, a tag, a correction or a suggestion's English. There the keys are the browser's own, and change only that text.

### The Puzzles menu

The menu gives each saved puzzle's verdict below its name, in the words, icon and color of the verdict's heading. "Ambiguous" also gives the number of solutions. The open puzzle's line follows its heading, so it also follows Stop and "Keep searching". No verdict is saved, so they're worked out again after a reload, and a line never gives the verdict of an earlier version of its puzzle, whichever tab changed it.

The other puzzles are searched while the menu is open, and say "Searching…" until then. Closing the menu loses no progress, and a long search doesn't hold up a short one. These searches pause at the same limits as any other, and then say "Search interrupted", as Babel does. To go further, open the puzzle. If its search finishes there, the menu keeps that verdict.

They run in a worker, so that the page keeps responding. If the worker's script can't be loaded, as when you're offline, they run on the page as the open puzzle's does. Looking at the menu changes no puzzle, nor which one is open, nor what Undo and Redo would do.

### Several tabs

Tabs share the saved puzzles, and each keeps its own open one, also through a reload. A new tab without a link starts on the puzzle that was last opened. So does a tab whose puzzle was deleted in another, and it says so. Each tab has its own text that's not yet added, and a new tab starts with what was last typed in each field.

Two tabs on one puzzle show each other's edits. Opening an example, a link or a new puzzle goes to a saved one that's just the same, if there is one, so two tabs that both start a blank puzzle are on the same one. An edit to a puzzle that another tab has changed in the same instant is refused, and the page says so.

Undo and Redo take back only their own tab's changes. They stop at one whose puzzle another tab has since changed, or that would go back to a puzzle that's been deleted.

## Limits

**Size and speed**

- A puzzle holds 26 phrases, 24 pieces or tags in a row, and 150 different ones. The last 200 changes can be undone.
- A search pauses after 500 solutions or 10,000 steps, and goes on when you ask it to.
- Near the size limits, the page can take a second or so to answer a key, and a search can run for a minute, or for several with roles. The menu can take a minute or more to fill in 30 such puzzles.
- A puzzle that's "Not ready to check" is still searched, with no Stop.
- A hand-made link with pasted hyphens can be far past the size limits, and pause the page for seconds.

**What the page can't see**

- Your pieces and tags are taken as given, and word order is evidence only between parts that have roles. So "Unambiguous" allows for neither other cuts nor other word order, and a solver who divides the words differently may find an answer that the page can't.
- A language in which q and Q are different sounds has its pieces merged, and Turkish İp and ip are kept apart.
- "…" and "¿" are part of a piece, and a handout can't have a real hyphen, a dash or a silent piece.
- A clash can be missed, or put on a later pair, in a contrived puzzle, such as one with many rows of 24 pieces that share a few meanings. The page tries meanings for each pair for only so long, and then lets it stand. A search that finishes still rules those pairs out, and the board shows a dead end.
- If you shuffle before the search has found a solution that keeps your pairs, the key may change when it does. Print then says if any translation is beside its phrase.

**Suggestions**

- The page doesn't know your language's grammar, so a suggestion may be ungrammatical.
- Its English is a guess, as the page says, and one press adds it unchecked. It's the translation of the row that it was made from, with one word replaced or dropped, so it can be wrong, as in "mouses". If that word can't be found, or its tag is used more than once in the row, it's just the new tags, as in "dog see dog plural".
- A suggestion spells your pieces in small letters, can read the same as a row that's there, and can let in more solutions than it rules out.
- On a large puzzle, suggestions are chosen by a sample of the rivals, so a better one may be missed, and they don't say how many solutions would be left. The count of rivals that one rules out is always exact.

**Work that can be lost**

- A tag that's typed and not entered is lost in a reload. Going to another window enters it.
- Opening another puzzle ends Redo, so a new puzzle that was undone is gone.
- With storage full, a reload says that an unsaved puzzle was deleted in another tab.
- A browser that's killed may lose its latest saves, up to a minute of them.
- A browser has no lock on its storage, so if two tabs save within a few milliseconds, one of the two changes may be lost.

**The screen**

- Stet's pages are experimental, and this one has been tried only in Chromium.
- Right-to-left words run backwards where you cut them.
- "New phrase" and "New translation" can hide rows, especially after a long paste.

## The code

| In site/src | What it has |
|-|-|
| rules/ | Puzzles as numbers: solutions, roles, narrowing, clashes, the search and their proofs |
| writing/ | Puzzles as words: the draft and its translations, spelling, numbering, suggestions, examples, links and the shelf of saved puzzles. older_pages.stet says what must still open |
| state/ | What's open and saved, and the searches that are running |
| views/ | What's drawn, with the page tests |

Page tests act on the page through acting.tests, and read it back through reading.tests. The slow solvers are in rules/model.tests. They and the spec functions have to stay apart from the code that they check, however alike they look.

The page uses Stet's look, icons, tabs, menus, dialog, toasts, tooltips, shortcuts, the combobox's list, list_keys, data_table and sortable. The tag field isn't a MultiSelect, whose Enter takes the first option, and which doesn't report a tag that's entered again. The page leaves out extra/undo, which puts back whole versions and can't show what its next step would do, where a tab has to take back just its own change, and only if no other tab has overtaken it. It also leaves out extra/panes, since its columns have to stack on a phone and needn't be resized, and extra/diff_view, which compares texts where a rival differs in its pairs. The board is two lists and a drawing, because threads have to run between its rows.
