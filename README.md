# Works Council Election Record

This page is for the committee that counts a German works council election by lists. It checks that
the ballots add up, awards the seats by the highest quotients (d'Hondt), and explains each
substitution for the gender in the minority. It writes the record to sign and print, in English or
German. Afterward it fills the seats of those who decline, and writes the notice of the final
council. It runs in the browser, has no server, and sends nothing anywhere.

The page follows §§ 15 to 18 of the Wahlordnung (WO) and §§ 9, 15 and 25 of the
Betriebsverfassungsgesetz (BetrVG), written from memory of them, since the brief names no
regulation. **No lawyer has checked the procedure, the citations or the German wording.**

## Starting it

The page is written in Stet, whose pages are experimental, and it has been tried only in Chromium.
Run the first of these commands in this folder, and open the address in a browser.

    stet run --watch    # serves it at http://127.0.0.1:8080 (needs Node 22.15 or later)
    stet test           # runs the tests
    stet prove          # proves the claims
    stet release        # writes the site to site/dist, which works from any folder of a host

## From a count to a signed record

Press "Start a new record", or explore one of the two elections on the first screen. There are six
steps.

1. **Election.** Enter the workplace, the date and the committee, and copy the seats and the minimum
   from the election notice. If you give the headcounts too, the page checks the notice against the
   law.
2. **Lists.** Type or paste each list's candidates in their order. Drag a row to move it.
3. **Ballots.** Enter the eligible voters, the votes in person and by post, the ballots cast, the
   spoiled ballots and each list's votes. The page says which sum is off, and by how much.
4. **Seats.** Read the quotients, the substitutions, the members and the reserves. If a tie affects
   a seat, draw lots in the room and record the result here.
5. **Record.** The chair and at least one other member sign, which locks the form until it's
   reopened. Print the record, and sign it in ink.
6. **Council.** This step opens once the record is signed. Enter who declines, correct any misspelt
   name, and print the addendum to the record and the notice of the final council.

The browser keeps one election, and saves it at each change, in a way that outlasts a crash. "Save a
copy" downloads it as a file, which the first screen opens again.

## An example

A bakery elects five members, of whom at least two have to be men. Start a new record, and fill in
the first three steps like this. For each list, press "Paste names" and put each person on a line of
their own.

| Step | Field | What to enter |
|-|-|-|
| Election | Company and site | Bäckerei Sonntag |
| | Date of the count | 4 May 2026 |
| | Seats on the council | 5 |
| | Gender in the minority, and its minimum of seats | Men, and 2 |
| | Chair, Member 2 and Member 3 | Ina Wolf, Leo Falk and Ida Stern |
| Lists | List 1 | Backstube, with `Ada, w` `Bea, w` `Cara, w` `Dan, m` |
| | List 2 | Verkauf, with `Eva, w` `Fay, w` `Gus, m` |
| Ballots | Eligible voters | 88 |
| | Voted in person, and by post | 60 and 14 |
| | Ballots cast, and spoiled ballots | 74 and 1 |
| | Votes for list 1, and for list 2 | 44 and 29 |

The ballots add up, since 44 + 29 + 1 = 60 + 14 = 74. The five highest quotients would elect five
women, so the two with the lowest give way, each to the first man on her own list. Fay gives way to
Gus, and Cara to Dan. The Seats step shows that these five are elected.

| Seat | Member | List | Quotient |
|-|-|-|-|
| 1 | Ada | Backstube | 44 ÷ 1 = 44 |
| 2 | Eva | Verkauf | 29 ÷ 1 = 29 |
| 3 | Bea | Backstube | 44 ÷ 2 = 22 |
| 4 | Dan | Backstube | 44 ÷ 3 = 14 2/3 |
| 5 | Gus | Verkauf | 29 ÷ 2 = 14 1/2 |

Cara and Fay are the reserves. In the Record step, sign as Ina Wolf and as Ida Stern, and the stamp
changes from "Draft" to "Signed". The first test in site/src/app.tests enters this very election.

## What's proved and what's only tested

These things are proved for every input, from the typed form to the final council.

- Seats are counted only from ballots that add up, and quotients are compared as exact fractions.
- The highest quotients win, and the minimum is met unless no reserve is of that gender.
- Nobody holds two seats, as far as their names can show it.
- A tie that affects a seat stops the result until the committee records its own lots.
- Only a complete form can be signed, and a signed form can't be edited.
- Entering a decline changes no other seat, a correction moves nobody, and neither is ever erased.

Everything that's shown, printed or saved is only tested. So are reading a figure, pasting a list,
comparing two names and making the codes. That the count as a whole follows the regulation is tested
against a separate model. [The checks in detail](#the-checks-in-detail) come after the page's rules
and its known bugs.

## The rules and their limits

### The form

- Counts go up to 9,999,999, and councils up to 199 seats. A figure that can't be read is never
  taken for zero, and one with two kinds of mark ("1.250,000") is refused.
- One list alone means a vote for individual candidates, which the page doesn't count.
- **Nobody may stand twice.** Wherever the page asks whether two names are one person's, it compares
  them without case, order, punctuation, accents, invisible characters or an e after a, o or u. So
  Müller, Mueller and Muller are one, and a candidate's name of only punctuation or invisible
  characters is blank. No dates of birth are required, but two people with one name have to be told
  apart, as by a year of birth.
- **One person who's entered in two different ways can hold two seats.** A misspelling isn't
  noticed, "O'Brien" isn't "OBrien", and "Dr. Anna Berg", "Anna Maria Berg" and "Anna Berg (1971)"
  aren't "Anna Berg".
- **The order of pasted lines is the ranking.** Each numbered line must have a higher number than
  the numbered line before it, though numbers may be skipped. Otherwise nobody is added, and the
  page quotes the first line that's out of order. Sort the lines, or leave the numbers out.
- **A pasted gender is never guessed.** A word such as Mann or Herr is a gender only after two
  columns, or after two words where every line ends in a gender. An x or X alone in a column, or in
  brackets at the end, is a tick and never a gender, and the line is read as if it weren't there. An
  initial at the end can be taken for a gender, as in "Berg, M".
- A pasted sheet's other columns, such as a date of birth or a job, become part of the name, and are
  then on the notice.
- Removing a candidate offers an Undo. Once their list has been reordered or removed, the Undo
  changes nothing, and says why.
- A click on a row's handle lifts the row, and the next click on that list puts it there, even one
  in a name field. A move has no Undo.

### The count

Where the law is silent or could be read another way, the page reads it like this.

- A list with no votes gets no seats and no reserves, even if that leaves a seat empty or the
  minimum unmet.
- There's one minimum, for one gender. A member of any other gender may have to give way to it.
- Lots are drawn for the last seats, and for a seat that moves to another list, whenever equal
  quotients compete for them. That's so even if later substitutions would lead to the same people,
  as when two seats move and two tied lists get one each.
- If members share the lowest quotient and only some of them have to give way, lots decide who. If
  two or more with equal quotients give way, and any of their seats has to move to another list,
  lots fix their whole order too. One drawing says who's first, the next is among the rest, and so
  on. If each is replaced from their own list, no order is drawn.
- Seats that were won by equal quotients are numbered in the order of the lists.
- Reserves are listed for each list in their nominated order, so whoever gave way keeps their rank.
  The page doesn't work out who steps in for a temporary absence.

### Drawings of lots

- **Every drawing that was recorded for the count is in the record exactly once,** whatever is
  edited afterward, and the check code covers them all. Those that count come first. The others
  follow under their own heading, in the order they were recorded. Each has the reason for
  withdrawing it, or a note that the count no longer reaches its tie. The Seats step shows the same,
  whenever the seats can be counted.
- **Withdrawing a drawing needs a reason that isn't blank, and is final.** It never decides a seat
  again. One that has only lapsed counts again if its tie returns.
- **A drawing follows its rows,** so mending a name, or removing a list that wasn't in it, needs no
  new lots. It never passes to a new list or person who takes a removed one's place.
- **A drawing keeps the names that its lists and people had then,** and always prints those. Where a
  name now differs at all, apart from the space around it, the drawing adds the present one: "Jonas
  Weidner, now entered as Karl Neu". A list has its present number, or is called "Removed list".
- **A recount that leaves lists tied at other figures needs new lots,** even if they're the same
  lists. So does removing someone who's tied to give way, and typing them in again. No reason is
  asked for, and the new lots may fall the other way. The record has both drawings, and says of the
  first that the count no longer reaches it, even if it's the same tie twice.

### Signing

- A signature on the screen is a name and a date, tied to the form's check code (80 bits of its
  SHA-256). A saved file whose form was edited afterward loses its signatures, unless the code was
  recomputed too. The code doesn't cover the signatures, so anyone can add one or change its date.
- **The paper that's signed in ink is what counts,** and its check code shows whether a file has the
  form that it was printed from. A signature covers the entries, and the result is counted afresh.
  So a later version that counted differently would show its own result as signed.
- Nobody can sign while the count's date is after today, by the device's own clock and time zone.
  The seats are still counted, and signatures that were already given stand.
- The record gives the date that's in the field. While that isn't a date, as with the year 20277, it
  gives none, and nobody can sign.
- Other dates that can't be right get no warning, such as a count in the year 26, or a signature in
  a file that's dated before the count.

### Declines

People may decline (§ 17 WO) before the final council is posted (§ 18 WO). These rules are the
page's own reading, and deadlines aren't checked. Any member or reserve may decline, on a date
that's neither before the count nor after today, and the page offers today's. That date is checked
only when it's entered, so it stands, with no warning, if the count's date is later moved past it.

To pick someone, here or for a correction, click their name. Or press Enter after typing their whole
name, or after choosing it with the arrow keys, Page Up or Page Down. Otherwise Enter picks nobody.

Declines apply in the order that they were entered, whatever their dates. A reserve who declines
just leaves the reserves. A member's seat keeps its number, and is filled by these five rules.

1. Each seat belongs to the list whose quotient won it, before any substitution.
2. If the remaining members are short of the minimum, and any reserve is of the minority gender,
   only such reserves qualify. The first on the declining member's list comes in. If it has none,
   the seat moves, but still belongs where it did.
3. Otherwise the first reserve of the list that the seat belongs to comes in, even one who gave way
   earlier. If that list has none, the seat moves, and belongs to its new list from then on.
4. A seat that moves goes to the first qualifying reserve of the list with the highest next
   quotient, among lists that have one. That quotient is its votes divided by one more than its
   remaining members, who are the members that stood on it.
5. With no reserves left, the seat stays empty.

No other seat changes hands, even if an earlier substitution is no longer needed. Neither a decline
nor a correction changes the signed record, its check code or its signatures.

- **Equal highest quotients need lots.** Until they're recorded, no council is shown and neither
  paper can be printed. Later declines can be entered, and wait. Such a drawing counts only for its
  own decline. It's kept, named and withdrawn like any other, but is in the addendum and not in the
  record.
- **A decline can't be edited or erased.** It can be withdrawn, for good, with a reason that isn't
  blank. The others are then applied afresh, and that person may decline again. That's the only way
  to mend a wrong date, and it puts the decline last, which can change who sits.
- **Reopening the form keeps the declines and their drawings,** which apply again once it's signed.
  A decline follows its row. It keeps the name that its person had when it was entered, and adds the
  present one as a drawing does. If that person is by then neither member nor reserve, it's listed
  as having no effect.
- **A mix-up of names stops the step.** While the name that a standing decline kept belongs to a
  candidate in another row, after any corrections, no council is shown and neither paper can be
  printed. The step names that decline, which waits with the later ones until it's withdrawn or the
  name is mended. So someone who's removed and typed in again has to have their decline withdrawn,
  and decline again.
- **A name that's new to the form counts as a mended spelling,** and the decline stays with its row.
  So another person who's typed over that row inherits it, and whoever declined can sit again if
  they're in another row under a different spelling than the decline kept.

### Corrected names

Once the record is signed, the committee can pick any member or reserve and type the right name,
even while a decline's tie is open. Someone whose decline stands can't be picked. A correction moves
nobody, and the record keeps its old spelling. The Council step and both its papers use the new
name, also in what they say of earlier declines.

- **The page doesn't judge how far the new name is from the old,** since people also marry. So it
  can't tell a correction from putting another person in that place, and corrections can swap two
  candidates by way of a third name. Only the addendum shows it.
- **Space around the name is dropped, and a blank or unchanged name is refused.** A changed accent
  or capital is enough.
- **A name that's taken for another candidate's is refused too,** since one person could then hold
  two seats. Names count as they stand after any corrections, even those of people who have declined
  or whose lists have no votes.
- **A correction can't be edited or erased,** but the name can be corrected again.
- **Reopening the form keeps the corrections.** Each follows its row. It's listed as having no
  effect if that row has been removed, or if its name in the form is no longer what it was then,
  apart from the space around it. It applies again if that name returns. Someone who's removed and
  typed in again has a new row.
- **A correction also has no effect if the reopened form gives its new name to someone else.** The
  form accepts that with no warning, so both spellings can hold seats. Corrections apply in the
  order entered, and each is compared with the names as they stand at its turn. So once the other
  name has been corrected too, the correction has to be entered again.

### The addendum and the notice

- **The addendum** gives every decline in order, with its date and its drawings. It says who came in
  and why, who was passed over and which quotients were compared, or else why the decline was
  withdrawn. It lists each correction once, in the order entered, with the old name and the new.
- **Passed over** are the reserves who didn't qualify under rule 2, and have nobody above them on
  their list who did. They're named for the successor's list, the declining member's, and the one
  that the seat belongs to. If that one has no reserves, they're also named for each list whose next
  quotient is at least that of the successor's list.
- **The notice** gives the members with their seats and the lists that they stood on, and the
  reserves in order. It mentions any empty seat or unmet minimum, even one that the count itself
  left, but no declines or corrections. It gives nobody's gender, which the step and the record do.
- The notice and the record say that reserves "step in from the list of the member they replace",
  though by rule 3 a declined seat can go to another list's reserve.
- **Both papers** have the workplace, the count's date, lines to sign in ink and the record's check
  code. The signatures on the screen are for the record alone, so these papers don't show them.
- **A second code** on both papers also covers the declines, their drawings and the corrections.
  Only that code, on a signed paper, shows whether a file has those that it had then.

### Saving, and earlier versions

- The drawings, the declines and the corrections are saved with the form, also in copies. Text in
  the dialogs for pasting and withdrawing isn't kept until it's used.
- **The page knows only the election that's open.** It can't see a drawing that was never recorded,
  or one that's left behind by starting again. An older or edited copy can lack a drawing, a decline
  or a correction, and still open as signed. Nothing shows that any of those, or a signature, in a
  file was really made.
- With two tabs open, a yes counts only if the election hasn't changed since the question. If two
  tabs save at the very same instant, one change can be lost with no message.
- **Don't open an election in an earlier build** once it has a decline, a correction or a drawing
  from this version. Such a build may drop the declines, the corrections, and the drawings' names
  and reasons, and could count a withdrawn drawing. One that doesn't draw the order of giving way
  can't read an election that has such a drawing.
- An election that was saved without lots on that order stops for them, even if it was signed.
  Reopen it, draw and sign again. Its drawings, declines and corrections are kept, and its codes
  change.
- A drawing that an earlier version saved has no names, and gets none afterward. It gives the places
  and the lists' numbers, says "name not kept", and adds what's now entered there. If it's about
  giving way and doesn't say who was in it, it stays with those places on the lists. If that version
  lost track of who was drawn when a list was removed, it says so. What that version withdrew is
  gone.

## Known bugs

- A pasted surname is read as a gender if a title has a column of its own. `Frau⇥Erika⇥Mann`, where
  ⇥ is a tab, adds "Frau Erika" as a man.
- A pasted number that's written "(3)", "3:" or "Nr. 3" stays in the name, and its order isn't
  checked. So `(3) Anna Berg, w` above `(1) Jens Kurz, m` ranks her first. `1.) Anna Berg, w` adds
  ") Anna Berg".
- A pasted `Otto Kurz,,x` keeps a comma in the name, and adds "Otto Kurz,".
- A correction is accepted even if it reads just as before, and differs only in its spaces, in
  invisible characters or in how an accent is encoded. "Markus Vogel" can be corrected to the same
  name with two spaces in it.
- A zero-width space (U+200B) by itself passes for a list's name, or for the reason for a
  withdrawal.
- A name in Arabic script turns the arithmetic after it round, though the seats are right. If no. 2
  on a list with 61 votes is called محمد علي and gives way, the record shows "30 1/2 = 2 ÷ 61".

## The checks in detail

### Proved for every input

These claims are about the count and the record. "Where the proofs stop", below, has their limits.

- **A sound form is always counted, and no other is.** Sound means 1 to 199 seats, a minimum that
  fits or the choice of none, two or more named lists with someone on each, a name and a gender for
  each candidate, no name twice, and figures that can be read, add up and include a valid vote. Any
  other form has a problem to show.
- **The count gets just what the form says,** and always ends, in a council or at a tie. It compares
  quotients as fractions, with nothing rounded.
- **Figures are reconciled just when they add up.** Valid and spoiled ballots come exactly to those
  cast, so do the voters in person and by post, and no more were cast than there are eligible
  voters.
- **The highest quotients win,** and the seats are numbered from the highest down. Before
  substitutions, whoever is left out had a lower quotient than every seat, or lost by recorded lots.
  Nobody is passed over for someone further down their own list, and no seat stays empty while a
  list with votes has someone to fill it.
- **Nobody holds two seats,** or is both a member and a reserve, even after declines. In the record,
  no quotient holds two seats, and every other candidate on a list with votes is a reserve, in
  order.
- **The minimum is met** unless no reserve is of that gender, even after declines. The count makes
  no more substitutions than it needs, and traces each. Members outside the minority give way from
  the lowest quotient up. Each seat goes to the highest candidate then waiting on its own list. If
  there is none, it moves to the highest next unused quotient of a list that has someone waiting.
- **Only recorded lots break a tie over who gets the last seats, who gives way, or where a seat
  moves,** and there's no council until they do. The drawing has to be for the same question, lists,
  quotients and number of places, and not withdrawn. One about giving way counts only while its
  candidates' rows stand where they stood.
- **Members with equal quotients give way in the order of recorded lots,** if any of their seats
  moves to another list. Lots on an order are asked for only where a seat with that quotient has
  moved, or its list has nobody waiting. That everyone in such a drawing does give way is only
  tested.
- **The count stops only for a real tie,** in which equal quotients compete for too few places. A
  drawing is accepted just when it fills those places, and says who drew and how. It's recorded with
  the names that its lists and people have then, and the count gets past that tie.
- **A drawing can be withdrawn once,** only with a reason, and that changes nothing else in the
  form.
- **Each of the form's drawings is handed to the record exactly once.** It's among those that count
  if the count used it, and otherwise among the others, in the order they were recorded.
- **Just a complete form with no open tie can be signed,** by a member of its committee, once each,
  and with a date that isn't before the count's. It counts as signed just when it's such a form, and
  the chair and another member have signed its present check code. It can't be edited until its
  signatures are withdrawn.
- **A file is opened only if** each of its record's drawings says who drew and how, and why if it's
  withdrawn, and no tie has two different drawings that could settle it.

These are about declines and corrections.

- **Both change only while the record is signed,** and leave the form and its signatures as they
  are. The record's check code is made from the form alone.
- **Neither is ever edited or erased,** even by reopening, and nor is a decline's drawing. A decline
  or its drawing can be withdrawn once, and only with a reason.
- **A decline is entered just when** the record is signed, its date lies from the count's to today,
  and that person stands on a list with votes and has no decline that stands. It keeps their row,
  and their name as it stands after any corrections.
- **Declines apply in the order entered,** to the record's own council, and each does just what the
  five rules say and changes no other seat. One that's withdrawn, or whose person is neither member
  nor reserve, changes nothing. The quotients that it reports are just those of the lists that could
  compete. Once no tie is open, just those whose declines stand have left, and nobody has been
  added.
- **Only a decline's own recorded lots break its tie.** They have to be among just those lists and
  quotients, and not withdrawn. Lots are asked for only if the highest quotients are equal, and
  later declines then wait.
- **The final council and its reserves never include a name that a standing decline kept.** The
  council is withheld just while such a name belongs to another row, or a tie is open.
- **A correction is entered just when** the record is signed, that person is a member or a reserve,
  and the new name isn't blank, unchanged or another candidate's. That person then has the new name,
  and nobody else's changes.
- **A correction moves nobody.** Each seat, and each place among the reserves, stays with its row,
  and the declines and any open tie are as they were. Showing each name in its seat is only tested.
- **Corrections apply in the order entered,** and each is handed to the addendum exactly once. It
  changes the name in its own row, or else is listed with the reason why it has no effect.
- **No two candidates have the same name in the Council step,** whatever is corrected or reopened.

### Checked at every change

No change to the form drops a drawing, alters its names or how it fell, or takes back a withdrawal.
One that did would be stopped before it was saved. It's proved that recording a drawing, withdrawing
one and removing a list always pass this check.

### Where the proofs stop

- "Nobody holds two seats" compares names, with the limits given under "The form".
- In a decline or a correction, a "person" is a row of the form. It's proved that a new id is never
  one that a drawing, a decline or a correction remembers. That two rows are never confused with
  each other is only tested.
- "Never erased" holds within the election that's open, and not across copies of it.
- That nothing panics is proved from the reconciled figures to the council. The claims about
  reading, drawing and signing a form, and about declines and corrections, are about calls that
  return.
- Nothing is proved about saving, pasting a list, Undo or the screens. That includes picking who
  declines, or whose name is corrected.

### Only tested

- The count as a whole is compared with a separate, literal model of § 15 WO, over every way the
  lots could fall. They give the same councils on 1,500 elections that are full of ties, and on 300
  with a minimum of 5 to 12.
- With the same lots, the same people sit in whatever order the lists were entered. That's tried on
  500 elections, through declines until no member is left.
- One drawing after another leads to a form that can be signed, with the drawings in the order that
  they were needed. That's tried on 300 forms of up to 25 seats.
- The declines follow a separate model of the five rules, over every way the lots could fall. That's
  tried on 1,000 councils, until no member is left. On 100 more, people decline and withdraw at
  random, and the lots always lead to a council.
- Tests check who was passed over, why a decline waits, which tie is offered during a mix-up, and
  which of a decline's drawings counts.
- A drawing, a decline and a correction each follow their rows as the rules say, and never pass to a
  newcomer or to someone else who's put back by Undo. The names that a drawing prints are tried on
  200 elections.
- Undo never puts someone back above a candidate who stood above them, or below one who stood below,
  whatever is removed, moved or undone first. Typing in one row then changes no other.
- Tests cover reading a figure, comparing names, and reading a pasted list and its numbers. That
  ticks change nothing is tried on 600 sheets. Whom Enter picks is tried among names that contain
  one another.
- Changing any word or digit of a signed form changes its check code. Other tests check what the
  second code covers, and that both codes stay the same from one version to the next.
- Page tests read back what's shown or printed: the tables, the explanations, the dates, the picture
  and the advice. One compares every line of a record that has three kinds of tie, in both
  languages, and one lays out a record of 73 seats and 880 candidates for printing. One corrects
  every name, and sees that nothing else changes in the Council step or its papers. Others see that
  the notice is printed alone, with no decline, gender or old spelling.
- Tests cover saving, opening, two tabs at once and fitting a phone. A crash is tested by erasing
  what a killed browser can lose. A signed file from an earlier version is opened and read back, and
  a file with a damaged decline or correction is refused.

## The code

The code is in site/src, and a module's tests are beside it.

- **rules/** has the count, which starts in count.stet. Every tie arises in selection.stet,
  minimum.stet makes the substitutions, and roster.stet applies a decline.
- **form/** has what's typed, and the dossier that adds signatures, declines and corrections to it.
  Rows are added only in rows.stet, and removals.stet remembers what an Undo needs. drawings.stet
  records lots, listed_drawings.stet says which count, and list_positions.stet has them follow a
  removed list. final.stet says why a decline waits, and which council is announced.
- **report/** has the explanations and the papers' headings in both languages, and lays out the
  quotients and the picture.
- **views/** has the screens and the printed papers.
- **state.stet** holds the saved election, and the only ways to change it. **undo.stet** offers
  Undo.
- The claims are in rules/ and form/, whose proofs/ folders have lemmas for the prover.
  entitlement.stet says who is owed a seat that changes hands, vacancy.stet what a decline has to
  do, and soundness.stet what a sound form is.
- The two models are statute_model.tests and roster_model.tests, in rules/. The tests' helpers are
  in rules/fixtures.tests, form/elections.tests and views/helpers.tests.

The spec functions and the models look like the code that they check. Keep them apart from it, or
one slip would change both.

The page uses Stet's look, data_table, sortable, tabs, dialog, toasts, combobox, icons and the file
button of uploads. It leaves out extra/undo, since only removing a candidate needs an Undo, and
going back through whole forms would also take back a drawing of lots. It leaves out the translated
`messages`, since the record's language is chosen apart from the page's. Choices of three or four
plain words are the browser's own select, so it needs no menus.
