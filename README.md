# Works Council Election Record

A form for the committee that counts a German works council election by lists. It reconciles the
ballots, awards the seats by the highest quotients (d'Hondt), explains each substitution for the
gender in the minority, and writes the record to sign and print, in English or German. It runs in
the browser, has no server, and sends nothing anywhere.

It's written in Stet, whose pages are experimental. It has been tried only in Chromium.

    stet run --watch    # serves it at http://127.0.0.1:8080 (needs Node 22.15 or later)
    stet test           # runs the tests
    stet prove          # proves the claims
    stet release        # writes the site to site/dist, which works from any folder of a host

## Using it

Start a new record, or explore one of the two examples, and go through five steps:

1. **Election.** The workplace, the committee, and the seats and the minimum from the election
   notice. Give the headcounts too, and the form checks the notice against the law.
2. **Lists.** Type or paste each ranked list. Drag a row to move it.
3. **Ballots.** Eligible voters, votes in person and by post, ballots cast, spoiled ballots and
   each list's votes. The form says which sum is off, and by how much.
4. **Seats.** The quotients, the substitutions, the members and the reserves. If a tie affects a
   seat, draw lots in the room and record the result here.
5. **Record.** The chair and at least one other member sign. Then print it, and sign it in ink.

The browser keeps one election, and saves it at each change. "Save a copy" downloads it as a file,
which the first screen opens again.

## Open questions

The brief doesn't name a regulation. The page follows §§ 15 and 16 of the Wahlordnung (WO) and
§§ 9, 15 and 25 of the Betriebsverfassungsgesetz (BetrVG), written from memory of them. **No lawyer
has checked the procedure, the citations or the German wording.** Where the law is silent or could
be read another way, the page does this:

- A list with no votes gets no seats and no reserves, even if that leaves a seat empty or the
  minimum unmet.
- If members share the lowest quotient and only some of them have to give way, lots decide. If all
  of them have to, nothing is drawn.
- Lots are drawn for the last seats, and for a seat that moves to another list, whenever equal
  quotients compete for them. That's so even if later substitutions would lead to the same people.
- There's one minimum, for one gender. A member of any other gender may have to give way to it.
- Reserves are listed for each list in their nominated order, so whoever gave way keeps their rank.
  The page doesn't work out who steps in for a particular absence.
- One list alone means a vote for individual candidates, which the page doesn't count.

## The rules that it keeps

### Proved, for every input

These are claims in site/src/rules, about any count that finishes.

- **The ballots add up.** Seats are counted only from figures in which valid and spoiled ballots
  add up exactly to those cast. So do the voters in person and by post, and no more were cast than
  there are eligible voters. Figures that meet all three are always reconciled.
- **Comparisons are exact.** Quotients are compared as fractions, with nothing rounded.
- **The highest quotients win.** Before substitutions, whoever is left out had a lower quotient
  than every seat, or lost a recorded drawing of lots. Nobody is passed over for someone further
  down their own list, and no seat stays empty while a list with votes has someone to fill it.
- **Nobody holds two seats,** or is both a member and a reserve. Every other candidate on a list
  with votes is a reserve, in the list's order. Telling that two spellings are one name is only
  tested.
- **The minimum is met** unless no reserve is of that gender, and with no more substitutions than
  it needs. Each seat that changes hands is in the trace. Whoever gives way had the lowest
  quotient outside the minority. The seat goes to the highest waiting candidate on its own list,
  and moves only if there is none, to the highest unused quotient of a list that has one.
- **The page never breaks a tie that decides a seat.** In each of those three choices, one of two
  equal quotients is preferred only if a recorded drawing says so, and there's no council while a
  tie is open. A choice stops only if equal quotients compete for too few places.
- **A signed form can't be edited** until its signatures are withdrawn (site/src/form/dossier.stet).

### Only tested

- That the count as a whole follows the regulation. On 1,500 elections that are full of ties, the
  councils that it can give, over every way the lots could fall, are just those of a separate,
  literal model of § 15 WO. That also covers the small helpers that the claims share with the code,
  such as a list's next quotient.
- Reading what's typed or pasted, and handing it to the count. A figure that can't be read is
  never taken for zero, and a gender is never guessed.
- Names are compared without case, order, commas, hyphens or the spelling of umlauts. Two people
  with one name have to be told apart, as by a year of birth. A misspelling isn't noticed.
- A drawing needs who drew and how, and is recorded once. It belongs to the tied lists and their
  exact quotients, so it survives a mended name, and lapses if a recount changes the tie.
- Only a complete form with no open tie can be signed, and it takes the chair and one other member.
- Everything that's shown or printed: the tables, the explanations, the picture and the advice.
  Page tests read them back, and one lays out a record of 73 seats and 880 candidates for printing.
- Saving, opening, two tabs at once, and fitting a phone.

A signature on the screen is a name and a date, tied to the form's check code (80 bits of its
SHA-256). A saved file that was edited afterward loses its signatures, but that doesn't prove who
signed, and someone who recomputes the code can forge one. The signed paper is what counts, and its
check code shows whether a file is the one that it was printed from.

Counts go up to 9,999,999, and councils up to 199 seats.

## The code

| In site/src | |
|-|-|
| rules/ | The count and its claims. Start at count.stet. Every tie arises in selection.stet. |
| form/ | What's typed, how it's checked, drawings of lots, signatures and files |
| report/ | The explanations in both languages, and the layout of the quotients and the picture |
| views/ | The screens and the printed record |
| state.stet | The saved election, and the only ways to change it |

The page uses Stet's look, data_table, sortable, tabs, dialog, toasts, icons and the file button of
uploads. It leaves out extra/undo, since only removing a candidate needs an Undo, and going back
through whole forms would also take back a drawing of lots without asking. It leaves out the
translated `messages`, since the record's language is chosen apart from the page's. Choices of three
or four plain words are the browser's own select, so it needs no menus or combobox.
