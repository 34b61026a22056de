# Works Council Election Record

A form for the committee that counts a German works council election by lists. It reconciles the
ballots, awards the seats by the highest quotients (d'Hondt), explains each substitution for the
gender in the minority, and writes the record to sign and print, in English or German. Then it
fills the seats of those who decline, and writes the notice of the final council. It runs in the
browser, has no server, and sends nothing anywhere.

It's written in Stet, whose pages are experimental. It has been tried only in Chromium.

    stet run --watch    # serves it at http://127.0.0.1:8080 (needs Node 22.15 or later)
    stet test           # runs the tests
    stet prove          # proves the claims
    stet release        # writes the site to site/dist, which works from any folder of a host

## Using it

Start a new record, or explore one of the two examples, and go through six steps:

1. **Election.** The workplace, the committee, and the seats and the minimum from the election
   notice. Give the headcounts too, and the form checks the notice against the law.
2. **Lists.** Type or paste each ranked list. Drag a row to move it. In a pasted list, the order of
   the lines is the ranking, and each numbered line must have a higher number than the numbered line
   before it. Numbers may be skipped. Otherwise nobody is added, and the page quotes the first line
   that's out of order. Sort the lines, or leave the numbers out. An x or X alone in a column, or in
   brackets at the end, is a tick and never a gender. The line is read as if it weren't there.
   Removing a candidate offers an Undo. Once their list has been reordered or removed, it changes
   nothing, and says why.
3. **Ballots.** Eligible voters, votes in person and by post, ballots cast, spoiled ballots and
   each list's votes. The form says which sum is off, and by how much.
4. **Seats.** The quotients, the substitutions, the members and the reserves. If a tie affects a
   seat, draw lots in the room and record the result here.
5. **Record.** The chair and at least one other member sign. Then print it, and sign it in ink.
   Nobody can sign while the count's date is after today, by the device's own clock and time zone.
   The seats are still counted, and signatures that were already given stand.
6. **Council.** Once the record is signed, enter who declines, correct any misspelt name, and print
   the addendum and the notice of the final council. Until then, the step only asks for the
   signatures. To pick someone, click their name, or press Enter after typing their whole name or
   choosing it with the arrow keys, or Page Up and Page Down. Otherwise Enter picks nobody. Names
   are compared as in the form.

The browser keeps one election, and saves it at each change, in a way that outlasts a crash. "Save a
copy" downloads it as a file, which the first screen opens again.

## Drawings of lots

- Every drawing that was recorded for the count is in the record exactly once, whatever is edited
  afterward. Those that count come first. The others follow under their own heading, in the order
  they were recorded, each with the reason for withdrawing it or a note that the count no longer
  reaches its tie. The Seats step shows the same, whenever the seats can be counted. The check code
  covers them all.
- Withdrawing a drawing needs a reason that isn't blank, and is final: it never decides a seat
  again. One that has only lapsed counts again if its tie returns.
- A drawing keeps its lists' and people's names as they stood when it was recorded, and always
  prints those. It follows its rows, so mending a name needs no new lots. Where a name now differs
  at all, apart from the space around it, the drawing adds the present one: "Jonas Weidner, now
  entered as Karl Neu". A list has its present number, or is called "Removed list".
- A drawing that an earlier version saved has no names, and gets none afterward. It gives the places
  and the lists' numbers, says "name not kept", and adds what's now entered there. If that version
  lost track of who was drawn when a list was removed, it says so. What it withdrew is gone.
- The page knows only the election that's open. It can't see a drawing that was never recorded, or
  one that's left behind by starting again or by opening an older copy.
- An earlier build drops the names and the reasons, and could count a withdrawn drawing. So don't
  open an election in one once it has a drawing from this version. One that doesn't draw the order
  of giving way can't read an election that has such a drawing.
- An election that was saved without lots on that order stops for them, even if it was signed.
  Reopen it, draw and sign again. Its drawings, declines and corrections are kept, and its codes
  change.

## Declines

People may decline (§ 17 WO) before the final council is posted (§ 18 WO). **These rules are a
reading that no lawyer has checked.** Temporary absences are left out, and deadlines aren't checked.

Any member or reserve may decline, on a date that's neither before the count nor after today. The
page offers today's. Declines apply in the order that they were entered, whatever their dates. A
reserve who declines just leaves the reserves. A member's seat keeps its number, and is filled like
this:

1. Each seat belongs to the list whose quotient won it, before any substitution.
2. If the remaining members are short of the minimum, and any reserve is of the minority gender,
   only such reserves qualify. The first on the declining member's list comes in. If it has none,
   the seat moves, but still belongs where it did.
3. Otherwise the first reserve of the list that the seat belongs to comes in, even one who gave way
   earlier. If that list has none, the seat moves, and belongs to its new list from then on.
4. A seat that moves goes to the first qualifying reserve of the list with the highest next
   quotient, among lists that have one. That quotient is its votes divided by one more than its
   remaining members, who are the members that stood on it.
5. With no reserves left, the seat stays empty.

No other seat changes hands, even if an earlier substitution is no longer needed. Nothing done in
this step changes the signed record, its check code or its signatures.

- **Equal highest quotients need lots.** Until they're recorded, no council is shown and neither
  paper can be printed. Later declines can be entered, and wait. Such a drawing counts only for its
  own decline. It's kept, named and withdrawn like any other, but is in the addendum and not in the
  record.
- **A decline can't be edited or erased.** It can be withdrawn, for good, with a reason that isn't
  blank. The others are then applied afresh, and that person may decline again.
- **Reopening the form keeps the declines and their drawings,** which apply again once it's signed.
  A decline follows its row and keeps its name, as a drawing does. If that person is by then neither
  member nor reserve, it's listed as having no effect. A decline's date is checked only when it's
  entered, so it stands if the count's date is changed later.
- **A mix-up of names stops the step.** While the name that a standing decline kept belongs to a
  candidate in another row, no council is shown and neither paper can be printed. Names are compared
  as in the form, as they stand after any corrections. The step names that decline, which waits with
  the later ones until it's withdrawn or the name is mended. So someone who's removed and typed in
  again has to have their decline withdrawn, and decline again.
- **A name that's new to the form counts as a mended spelling,** and the decline stays with its row.
  So another person who's typed over that row inherits it, and whoever declined can sit again if
  they're in another row under a different spelling than the decline kept.
- **The addendum** gives every decline in order, with its date and its drawings. It says who came in
  and why, who was passed over and which quotients were compared, or else why it was withdrawn.
- **Passed over** are the reserves who didn't qualify under rule 2, and have nobody above them on
  their list who did. They're named for the successor's list, the declining member's, and the one
  that the seat belongs to. If that one has no reserves, they're also named for each list whose next
  quotient is at least that of the successor's list.
- **The notice** gives the members with their seats and the lists that they stood on, and the
  reserves in order. It mentions any empty seat or unmet minimum, even one that the count itself
  left, but no declines or corrections. It gives nobody's gender, which the step and the record do.
- **Both papers** have the workplace, the count's date, lines to sign in ink, the record's check
  code, and a second code that also covers the declines, their drawings and any corrections. The
  signatures on the screen are for the record alone, so these papers don't show them.
- All this is saved, also in copies, and an election that was saved earlier has no declines. An
  earlier build drops them, so don't open an election in one once it has a decline.

## Corrected names

Once the record is signed, the committee can pick any member or reserve and type the right name,
even while a decline's tie is open. Someone whose decline stands can't be picked. A correction moves
nobody, and the record keeps its old spelling, its check code and its signatures.

**The page doesn't judge how far the new name is from the old,** since people also marry. So it
can't tell a correction from putting another person in that place. Only the addendum shows it.

- **Space around the name is dropped, and a blank or unchanged name is refused.** A changed accent
  or capital is enough. As in the form, a name of only punctuation or invisible characters is blank.
- **A name that's taken for another candidate's is refused too,** since one person could then hold
  two seats. Names are compared as in the form, as they stand after any corrections. Those who have
  declined count, and so do lists with no votes. Tell two people apart by a year of birth.
- **The step and both papers use the new name,** also in what they say of earlier declines. A
  decline keeps the name that its person had when it was entered, and adds the present one if that's
  another: "Cem Yıldız, now entered as Cem Yıldırım".
- **A correction can't be edited or erased,** but the name can be corrected again. The addendum lists
  each one once, in the order entered, with the old name and the new.
- **Reopening the form keeps the corrections.** Each follows its row. It's listed as having no effect
  if that row has been removed, or if its name in the form is no longer what it was then, apart from
  the space around it. It applies again if that name returns. Someone who's removed and typed in
  again has a new row.
- **A correction also has no effect if the reopened form gives its new name to someone else.**
  Corrections apply in the order entered, and each is compared with the names as they stand at its
  turn. So once the other name has been corrected too, it has to be entered again.
- The second code covers the corrections, and is as it was before while there are none. They're
  saved, also in copies. An earlier build drops them, so don't open an election in one once it has a
  correction.

## What has been decided

The brief doesn't name a regulation. The page follows §§ 15 and 16 of the Wahlordnung (WO) and
§§ 9, 15 and 25 of the Betriebsverfassungsgesetz (BetrVG), written from memory of them. **No lawyer
has checked the procedure, the citations or the German wording.** Where the law is silent or could
be read another way, these six readings stand:

- A list with no votes gets no seats and no reserves, even if that leaves a seat empty or the
  minimum unmet.
- If members share the lowest quotient and only some of them have to give way, lots decide who. If
  two or more with equal quotients give way, and any of their seats has to move to another list,
  lots fix their whole order too: one drawing for who's first, then one among the rest, and so on.
  If each is replaced from their own list, no order is drawn.
- Lots are drawn for the last seats, and for a seat that moves to another list, whenever equal
  quotients compete for them. That's so even if later substitutions would lead to the same people,
  as when two seats move and two tied lists get one each.
- There's one minimum, for one gender. A member of any other gender may have to give way to it.
- Reserves are listed for each list in their nominated order, so whoever gave way keeps their rank.
  The page doesn't work out who steps in for a temporary absence.
- One list alone means a vote for individual candidates, which the page doesn't count.

These are decided too, and each has its limit:

- **No dates of birth are required,** and the comparison of names is close enough. A name with a
  word more or less is taken for another person's: "Dr. Anna Berg", "Anna Maria Berg" and "Anna Berg
  (1971)" aren't "Anna Berg". So one person who's entered in two such ways can hold two seats.
- **A signature covers the entries.** The result is counted afresh, so a later version that counted
  differently would show its own result as signed. The paper signed in ink is what fixes the result.
- **A recount that leaves lists tied at other figures needs new lots,** even if they're the same
  lists. The new lots may fall the other way, and the record has both drawings.
- **So does removing someone who's tied to give way, and typing them in again.** No reason is asked
  for. The record then has the same tie twice, and says of the first that the count no longer
  reaches it.
- **Declines apply in the order entered.** A wrong date can be mended only by withdrawing the
  decline and entering it again. That puts it last, which can change who sits.
- **The printed rule for reserves stays:** they "step in from the list of the member they replace".
  By rule 3 above, a declined seat can go to another list's reserve.
- **Corrections can swap two candidates,** by way of a third name. And a reopened form accepts a
  correction's new name in another row with no warning, so both spellings can hold seats.
- **A pasted sheet's other columns become part of the name,** such as a date of birth or a job, and
  are then on the notice. An initial at the end can be taken for a gender, as in "Berg, M".
- **A click on a row's handle lifts it,** and the next click on that list puts it there, even one in
  a name field. A move has no Undo.
- **Dates that can't be right get no warning,** such as a count in the year 26, a count that's moved
  past a decline, or a signature in a file that's dated before the count.
- **If two tabs save at the very same instant,** one change can be lost with no message.

## Known bugs

REVIEWS.md has the inputs, under these numbers. Its other bugs are fixed.

- **3.** A pasted surname such as Mann is read as a gender if a title has a column of its own.
- **4.** A pasted number that's written "(3)", "3:" or "Nr. 3" stays in the name, and its order
  isn't checked. "1.)" leaves its bracket in the name.
- **5.** A correction is accepted even if it reads just as before, and differs only in its spaces,
  in invisible characters or in how an accent is encoded.
- **8.** A name in Arabic script turns the arithmetic after it round, as in "30 1/2 = 2 ÷ 61". The
  seats are right.

## The rules that it keeps

### Proved, for every input

The claims run from the typed form to the council, and on to signing, the declines and the
corrections. They're in site/src/rules and site/src/form. "Where the proofs stop", below, has the
limits that these rules share.

- **A sound form is always counted, and no other is.** Sound means 1 to 199 seats, a minimum that
  fits or the choice of none, two or more named lists with someone on each, a name and a gender for
  each candidate, no name twice, and figures that can be read, add up and include a valid vote. Any
  other form has a problem to show.
- **The count gets just what the form says:** its figures, each list's name and votes, every
  candidate in their place, the seats and the minimum. From there it always ends, in a council or
  at a tie, and never panics.
- **The ballots add up.** Seats are counted only from figures in which valid and spoiled ballots
  add up exactly to those cast. So do the voters in person and by post, and no more were cast than
  there are eligible voters. Figures that meet all three are always reconciled.
- **Comparisons are exact.** Quotients are compared as fractions, with nothing rounded.
- **The highest quotients win,** and the seats are numbered from the highest down. Before
  substitutions, whoever is left out had a lower quotient than every seat, or lost a recorded
  drawing of lots. Nobody is passed over for someone further down their own list, and no seat stays
  empty while a list with votes has someone to fill it.
- **Nobody holds two seats,** or is both a member and a reserve, and no quotient holds two seats.
  Every other candidate on a list with votes is a reserve, in the list's order.
- **The minimum is met** unless no reserve is of that gender, and with no more substitutions than
  it needs. Each seat that changes hands is in the trace. Members outside the minority give way from
  the lowest quotient up. Each seat goes to the highest candidate then waiting on its own list, and
  moves only if there is none. It then takes the next unused quotient of a list that has someone
  waiting, and the highest such quotient.
- **Only recorded lots break a tie over who gets the last seats, who gives way, or where a seat
  moves.** The drawing has to be for that very tie: the same question, lists, quotients and number
  of places. A drawing about giving way counts only while its candidates' rows stand where they
  stood. There's no council while such a tie is open.
- **Members with equal quotients give way in the order of recorded lots,** if any of their seats
  moves to another list. Lots on an order are asked for only where a seat with that quotient has
  moved, or its list has nobody waiting. That everyone in such a drawing does give way is only
  tested.
- **A withdrawn drawing never decides a seat.** A drawing can be withdrawn once, and only with a
  reason, and that changes nothing else in the form.
- **Each of the form's drawings is handed to the record exactly once:** among those that count if
  the count used it, and otherwise among the others, in the order they were recorded.
- **A drawing is recorded with the names that its lists and people have then.**
- **The count stops only for a real tie,** in which equal quotients compete for too few places in
  the choice that it has reached. Any drawing that fills those places is accepted, if it says who
  drew and how, and no other is. The count then gets past that tie.
- **Just a complete form with no open tie can be signed,** by a member of its committee, once each,
  and with a date that isn't before the count's. It counts as signed just when it's such a form, and
  the chair and another member have signed its present check code.
- **A file is opened only if** each of its record's drawings says who drew and how, and why if it's
  withdrawn, and no tie has two different drawings that could settle it.
- **A signed form can't be edited** until its signatures are withdrawn.

And of declines:

- **A decline is entered just when** the record is signed, its date lies from the count's to today,
  and that person stands on a list with votes and has no decline that stands. It keeps their row and
  their name, as it stands after any corrections.
- **They apply one by one, in the order entered,** to the record's own council, and each does just
  what the five rules say. One that's withdrawn, or whose person is neither member nor reserve,
  changes nothing. The quotients that it reports are just those of the lists that could compete.
- **Entering a decline changes no other seat.** Once no tie is open, just those whose declines stand
  have left the members and the reserves, and nobody has been added.
- **After any declines, nobody holds two seats,** or is both a member and a reserve, and the minimum
  is met unless no reserve is of that gender.
- **The final council and its reserves never include a name that a standing decline kept.** The
  council is withheld just while such a name belongs to another row, or a tie is open.
- **Only recorded lots break a tie over where a declined seat moves.** The drawing has to be that
  decline's own, among just those lists and quotients, and not withdrawn. Lots are asked for only if
  the highest quotients are equal. Later declines then wait, and there's no council.
- **No decline, and none of its drawings, is ever edited or erased,** even by reopening. Each can be
  withdrawn once, and only with a reason.
- **The declines change only while the record is signed,** and then the form and its signatures stay
  just as they are. The record's check code is made from the form alone.

And of corrections:

- **A correction is entered just when** the record is signed, that person is a member or a reserve,
  and the new name isn't blank, unchanged or another candidate's. Any different character in the name
  counts as a change, even one that can't be seen. That person then has the new name, and nobody
  else's changes.
- **A correction moves nobody.** Each seat, and each place among the reserves, stays with its row.
  The form, its signatures, the declines and any open tie are as they were. Showing each name in its
  seat is only tested.
- **They apply one by one, in the order entered.** Each changes the name in its own row. It has no
  effect if that row is gone or has another name in the form, or if someone else has the new name,
  and it's then listed with that reason.
- **No correction is ever edited or erased,** even by reopening, and each is handed to the addendum
  exactly once, in order.
- **No two candidates have the same name in the Council step,** whatever is corrected or reopened.

### Checked at every change

No change to the form drops a drawing, alters its names or how it fell, or takes back a withdrawal.
One that did would be stopped before it was saved. It's proved that recording a drawing, withdrawing
one and removing a list always pass this check.

### Where the proofs stop

- **"Nobody holds two seats" compares names.** One person can hold two under names that the page
  takes for different, such as "O'Brien" and "OBrien". Reading a figure, comparing two names and
  making the check code are only tested.
- **In a decline or a correction, a "person" is a row of the form.** Only a mix-up of names is
  noticed, so a new name in a declined row inherits the decline. That two rows are never confused
  with each other is only tested.
- **"Never erased" holds within the election that's open.** An older or edited copy can lack a
  decline or a correction, and still open as signed. Nothing shows that a drawing, a decline, a
  correction or a signature in a file was really made.
- That nothing panics is proved from the reconciled figures to the council. The claims about
  reading, drawing and signing a form, and about declines and corrections, are about calls that
  return.
- A drawing on who gives way that an earlier version saved doesn't say who was in it, and stays with
  the places on the lists.
- Nothing is proved about saving, pasting a list or the screens (state.stet and the views). That
  includes picking who declines, or whose name is corrected.

### Only tested

- That the count as a whole follows the regulation. On 1,500 elections that are full of ties, and
  300 with a minimum of 5 to 12, the councils that it can give, over every way the lots could fall,
  are just those of a separate, literal model of § 15 WO.
- That with the same lots, the same people sit in whatever order the lists were entered. That's
  tried on 500 elections, through declines until no member is left. Seats that were won by equal
  quotients are still numbered in the order of the lists.
- That one drawing after another leads to a form that can be signed, with the drawings in the order
  that they were needed. That's tried on 300 forms of up to 25 seats.
- That the declines follow a separate model of the five rules, over every way the lots could fall.
  That's tried on 1,000 councils, until no member is left. On 100 more, people decline and withdraw
  at random, and the lots always lead to a council.
- Who was passed over, which of a decline's drawings is printed as counting, what the second code
  covers, and that a file with a damaged decline or correction is refused.
- That a decline follows its row, and never passes to a newcomer or to someone who's put back by
  Undo. That its drawing survives a mended name, and the removal of a list that wasn't in it.
- That a correction never passes to a newcomer or to someone who's put back by Undo, and that the
  second code is as it was while there are none.
- Whom Enter picks in "Who declines" and "Whose name", among names that contain one another.
- That the step and its papers use the new names. One test corrects every name, and compares what
  they then say of the members, the reserves and the declines with what they said before.
- Reading a figure, or a pasted list and its numbers. A figure that can't be read is never taken for
  zero, one with two kinds of mark ("1.250,000") is refused, and a gender is never guessed. A word
  such as Mann or Herr is a gender only after two columns, or after two words where every line ends
  in a gender. Ticks change nothing, which is tried on 600 sheets.
- Names are compared without case, order, punctuation, accents, invisible characters or an e after
  a, o or u, so Müller, Mueller and Muller are one. Two people with one name have to be told apart,
  as by a year of birth. A misspelling isn't noticed.
- A drawing survives a mended name, and the removal of a list that wasn't in it. It doesn't pass to
  a new list or person who takes a removed one's place, or to someone else who's put back by Undo.
  Only the picking of a new id, which is never one that a drawing, a decline or a correction
  remembers, is proved.
- That a drawing is printed with the names that it kept, and with any that have replaced them.
  That's tried on 200 elections whose names are typed over.
- That Undo never puts someone back above a candidate who stood above them, or below one who stood
  below, whatever is removed, moved or undone first. That typing in one row then changes no other.
- That changing any word or digit of a signed form changes its check code.
- Everything that's shown or printed: the tables, the explanations, the picture and the advice. Page
  tests read them back. One compares every line of a record that has three kinds of tie, in both
  languages, and one lays out a record of 73 seats and 880 candidates for printing. Others read the
  addendum and the notice, and see that the notice is printed alone, names nobody who declined, and
  gives no gender or old spelling.
- That the record gives the date that's in the field. While that isn't a date, as with the year
  20277, it gives none, and nobody can sign. Today's date comes from the device's clock.
- Saving, opening and fitting a phone. A crash is tested by erasing what a killed browser can lose.
  Text in the dialogs for pasting and withdrawing isn't kept until it's used. A signed file from an
  earlier version is opened and read back.
- Two tabs at once. A yes counts only if the election hasn't changed since the question.

A signature on the screen is a name and a date, tied to the form's check code (80 bits of its
SHA-256). A saved file whose form was edited afterward loses its signatures, unless the code was
recomputed too. The code doesn't cover the signatures, so anyone can add one or change its date. The
signed paper is what counts, and its check code shows whether a file has the form that it was
printed from. The signatures don't cover the declines or the corrections, so only the second code on
the signed addendum or notice shows whether a file has those that it had then.

Counts go up to 9,999,999, and councils up to 199 seats.

## The code

| In site/src | |
|-|-|
| rules/ | The count and its claims. Start at count.stet. Every tie arises in selection.stet, and entitlement.stet says who is owed a seat that changes hands, and in what order. roster.stet applies a decline, and vacancy.stet says what that has to do. |
| form/ | What's typed, how it's checked, drawings of lots, signatures, declines, corrections and files. soundness.stet says what a sound form is, and final.stet which council is announced. |
| rules/proofs/, form/proofs/ | Lemmas, which only the prover needs |
| report/ | The explanations in both languages, and the layout of the quotients and the picture |
| views/ | The screens and the printed papers |
| state.stet | The saved election, and the only ways to change it |

The page uses Stet's look, data_table, sortable, tabs, dialog, toasts, combobox, icons and the file
button of uploads. It leaves out extra/undo, since only removing a candidate needs an Undo, and
going back through whole forms would also take back a drawing of lots. It leaves out the translated
`messages`, since the record's language is chosen apart from the page's. Choices of three or four
plain words are the browser's own select, so it needs no menus.
