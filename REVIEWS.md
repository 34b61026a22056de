# Reviews

These say what was found at the time. README.md lists the bugs that are left, and how the questions
were settled.

## 9 January 2027, at 434b6df

I drove the built page in Chromium. On 210 random elections, with 117 drawings, 1,086 declines and
516 corrections, it agreed with a separate model on every member, reserve and tie, and the signed
record never changed. Some had millions of votes. I also tried swapping the lists, editing a
reopened form, pasted sheets, odd names, double clicks, Undo, two tabs, a killed browser, full
storage, cut and edited files, and a notice of 73 seats as a PDF. Nothing panicked.

### Bugs, worst first

**1. The order on the ballot paper breaks a tie, and decides who sits after a decline.**

Enter 5 seats, a minimum of 2 women, and these lists. All 310 eligible voters vote in person, and
no ballot is spoiled. Sign, and have Britta Blum decline.

| List | Votes | Candidates |
|-|-|-|
| Nord | 120 | Arne Abel (m), Axel Adler (m), Anton Amsel (m) |
| Süd | 120 | Bernd Bach (m), Boris Beck (m), Britta Blum (w) |
| West | 70 | Carl Cohn (m), Clara Cramer (w) |

- Right: the same council whichever list is entered first, or else a stop for lots. Adler and Beck
  both gave way at 120 ÷ 2, and only one of them comes back. SPEC.md says that a tie that affects a
  seat stops the result until lots are drawn. README.md says that nothing is drawn when all the tied
  members give way, but that was decided before there were declines.
- Seen: with Nord as list 1, **Axel Adler** gets seat 4. With Süd as list 1, **Boris Beck** does.
  No lots are asked for, the record says "No tie affected a seat", and the decline's explanation
  mentions no tie.

**2. Typing someone's exact name and pressing Enter picks another person.**

In the worked example, rename no. 1 on list 1 to Johanna Thiele, a member, and sign. In "Who
declines", type "Hanna Thiele", who is a reserve, and press Enter twice.

- Right: Hanna Thiele leaves the reserves, and no seat changes. That's her whole name, and nobody
  else's.
- Seen: the first Enter changes the field to "Johanna Thiele", and the second enters *her* decline.
  Seat 1 goes to Piotr Nowak. "Whose name" does the same: "Hanna Thiele", Enter, Tab, "Hanna Thiel",
  Enter renames the member in seat 1. Neither entry can be erased from the addendum.

**3. A pasted surname is read as a gender if a title has a column of its own.**

Paste the lines `Frau⇥Erika⇥Mann` and `Herr⇥Otto⇥Berg`, where ⇥ is a tab. `Dr.⇥Erika⇥Mann` goes
the same way.

- Right: she keeps her surname, and isn't a man. The last column has surnames, and README.md says
  that a gender is never guessed. Its rule about two columns allows this, but a wrong gender can
  change who's elected.
- Seen: "Frau Erika" is added as a **man**. Only Otto Berg's gender is left to be chosen.

**4. A pasted list is ranked against its numbers if they're written "(3)", "3:" or "Nr. 3".**

Paste `(3) Anna Berg, w`, `(1) Jens Kurz, m` and `(2) Otto Zahn, m`.

- Right: nobody is added, and Jens Kurz's line is quoted, as README.md says of numbered lines.
- Seen: all three are added with no warning, with "(3) Anna Berg" first. The numbers stay in the
  names. Also, `1.) Anna Berg, w` is added as ") Anna Berg".

**5. A name that reads exactly as before is accepted as a correction.**

Sign the worked example, and correct Sabine Krüger to "Sabine Krüger" with the ü as u and U+0308, as
pasted text may have it. Or correct Markus Vogel to the same with two spaces between the words. A
no-break space between them, or a zero-width space at the end, does it too.

- Right: refused as unchanged, as the ticket says. No letter, accent or capital differs.
- Seen: the second code changes, and the addendum says for good: “Sabine Krüger” is corrected to
  “Sabine Krüger”.

### For the owner to decide

README.md names or allows each of these, and each could hurt. All start from the worked example.

- **Should a decline follow its row when another person is typed there?** Markus Vogel declines.
  Reopen, swap the names in rows 1 and 3 of list 1 by typing, and sign. He has seat 6 on the notice,
  and Cem Yıldız, who never declined, is off it. The decline says just "Markus Vogel, now entered as
  Cem Yıldız".
- **Should someone who's removed and typed in again lose their decline?** Do that to Hanna Thiele
  after she declines. The notice has her as a reserve, while her decline says that "this person is
  neither a member nor a reserve".
- **Should a reopened form accept a correction's new name in another row?** Correct Markus Vogel to
  Marcus Vogel, reopen, and type Marcus Vogel as no. 1 on list 2. The form signs with no warning,
  and the two spellings hold seats 1 and 2. The correction is listed as having no effect.
- **Should corrections be able to swap two candidates?** Correct Markus Vogel to "X", Kim Neubauer
  to "Markus Vogel", and "X" to "Kim Neubauer". The notice has list 2's last reserve in list 1's
  seat 1. The record is still signed, and only the addendum says what happened.
- **Is the comparison of names still close enough?** "Dr. Anna Berg" and "Anna Berg" hold two seats,
  as was decided. So do "Sean O'Brien" and "Sean OBrien", which differ only in punctuation.
- **Should a file that has lost its declines still open as signed?** With its declines and
  corrections deleted, a copy opens with no warning, and those who declined have their seats back.
  Only the second code differs.
- **Is the printed rule for reserves right?** The record and the notice say "Reserves step in from
  the list of the member they replace". Have Markus Vogel, Cem Yıldız and Miriam Okafor decline. By
  rule 3 her seat goes to Uwe Sommer of list 2, though her own list 3 has two reserves.
- **Do two tabs at the same instant matter?** When a script entered a decline in one tab and a
  correction in another at once, one was lost with no message. At 30 ms apart both were kept, so I
  doubt that a person could do it.

## 9 January 2027, a second review, at 3227655

I drove the built page in Chromium, where the first review didn't look. The code is the same, so
bugs 1 to 5 are still open, and the numbers go on from there.

These held: printed records in German, in dark mode and with a toast showing; 199 seats with 1,592
candidates, where signing took 3 seconds; five removals and five Undos; dragging on a signed form;
dead keys; one name written with and without ı, ß, ł, ø or Vietnamese accents; a frozen tab, and one
restored by Back; blocked storage, which gives a warning; plain HTTP in a subfolder; and erasing an
election. I only read the explanations' and the advice's code. Nothing panicked.

### Bugs, worst first

**6. A ticked column in a pasted sheet makes everyone diverse, and changes who's elected.**

Enter 3 seats and a minimum of 1 woman. Süd has 35 votes, and the men Jens Roth and Karl Wolf. Nord
has 60 votes, and a sheet with one column to tick for women and one for men. Paste its rows, where ⇥
is a tab: `Otto Kurz⇥⇥x`, `Uwe Lang⇥⇥x` and `Anna Berg⇥x⇥`. Make the ballots add up, and sign.

- Right: the genders are left to be chosen, and Anna Berg then has seat 3. README.md says that a
  gender is never guessed. The dialog names only w, m and d, and nothing tells a user that x is one.
- Seen: all three are added as **Diverse**, with no warning. **Uwe Lang** has seat 3, and the signed
  record says "No list with votes has another candidate of the minority gender".
- A tick for consent does it too, even after a gender: `1⇥Anna Berg⇥w⇥x` is added as "Anna Berg w",
  diverse. A test reads "Kim Berg, x" as diverse on purpose, but doesn't try ticks.

**7. Undo after a drag swaps two candidates whom nobody moved, and changes who's elected.**

In the worked example, remove Jens Hartmann, no. 4 on list 1. Drag Fatma Aksoy up to place 2, and
press Undo while it's still offered.

- Right: he's back below Cem Yıldız, who has seat 7. That's the result if Undo is pressed before the
  drag. README.md says that Undo puts candidates back in their order.
- Seen: he's back above Cem Yıldız, with no message. **Jens Hartmann** has seat 7, and Cem Yıldız is
  off the council.

**8. A name in Arabic script turns the record's arithmetic round.**

Enter 3 seats and a minimum of 1 woman. Nord has 61 votes, with Arne Abel (m), محمد علي (m) and Nina
Nolte (w). Süd has 50, with Bernd Bach (m). Sign, and read the substitution in the record.

- Right: the name, and then "(61 ÷ 2 = 30 1/2)", as with any other name.
- Seen: "none has a lower quotient than **(30 1/2 = 2 ÷ 61)**", and then the name. The seats are
  right, and so is the text underneath, so only a picture of the page shows it.

**9. Undo can put a candidate on another list.**

In the worked example, remove Rafael Costa, and then his list 3. Press "Add a list", and then Undo.

- Right: he isn't put on a list that he never stood on.
- Seen: he's no. 1 on the new list. If no list is added, Undo does nothing, and doesn't say so.

### For the owner to decide

README.md or one of Stet's widgets allows each of these, and each could hurt. They start from the
worked example, unless they say otherwise.

- **Should mending a decline's date change who sits?** Markus Vogel, Cem Yıldız and Miriam Okafor
  decline, in that order, and Uwe Sommer has seat 8. The first date was left at today's by mistake.
  The only way to mend it is to withdraw that decline and enter it again, which puts it last. Hanna
  Thiele then has seat 8, and Uwe Sommer has none, though that decline has the earliest date.
- **Should retyping a candidate allow new lots, with no reason given?** Enter 3 seats and a minimum
  of 1 woman. Nord (Arne Abel, Nina Nolte) and Süd (Bernd Bach, Sara Senn) have 60 votes each, and
  West (Carl Cohn) has 70. Abel is drawn to give way. Remove him, type him in again at place 1, and
  draw Bach. The record prints the same tie twice, word for word, and says of the first drawing "The
  count no longer reaches this tie". A reader would take that for false.
- **Should a click in a name field move a candidate?** Click Markus Vogel's handle without dragging,
  and 15 seconds later click in Piotr Nowak's name to mend it. Vogel drops to place 5 and loses his
  seat, with no Undo. That's the widget's way to move by tapping, but README.md names only dragging.
- **Should a sheet's other columns become part of the name?** Paste
  `1⇥Berg⇥Anna⇥12.03.1971⇥Schlosserin⇥w`. Her date of birth and her job are then on the posted
  notice. With "12.3.1971" on a second list, she holds two seats. An initial goes the other way:
  `Berg, M` is added as "Berg", a man.
- **Should Enter pick someone when nothing was typed?** Sign, click in the empty "Who declines", and
  press Enter twice. Markus Vogel has declined, and that can't be erased.
- **Should the papers warn of impossible dates?** A count's year typed as 26 is taken for the year
  26 and can be signed, and a decline on 1 January 2020 is then accepted. Moving the count to April
  after a decline in March prints both dates on the addendum, with no remark.
- **Should a file's signatures be checked against the count's date?** Add two signatures dated
  1 January 2020 to an unsigned copy, with the code from its draft. It opens as signed, six years
  before the count.
