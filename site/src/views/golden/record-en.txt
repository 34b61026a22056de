Signed
Record of the election · § 16 WO
Election of the works council
Klinik am Weserbogen gGmbH
The election committee counted the votes on 23 April 2026, for a council with 3 seats, and found this result.
Ballots
Eligible voters
400
Voted in person
307
Voted by post
57
Ballots cast
364
Valid
360
Spoiled
4
The figures agree: 360 + 4 = 307 + 57 = 364. The turnout was 91.0%.
Votes and seats by list
List Votes Share Seats by quotient Final seats
1 Nord 120 33.3% 1 1
2 Ost 120 33.3% 1 0
3 Süd 60 16.7% 1 1
4 West 60 16.7% 0 1
5 Mitte 0 0.0% 0 0
Highest quotients
Divisor 1 · Nord 2 · Ost 3 · Süd 4 · West
÷ 1 120 seat 1 120 loses seat 2 60 seat 3 60 gains seat 2
÷ 2 60 60 no candidate 30 30 no candidate
Divisor 5 · Mitte
÷ 1 0
List 2 (Ost) has no candidate left for 120 ÷ 2 = 60, so the following quotients of the other lists move up (§ 15(3) WO).
List 5 (Mitte) received no votes, so it has no seats and no reserves.
The minimum for the minority gender
The minimum for men is 2 seats. By the quotients alone they hold 0, which is 2 too few.
Seat 3 3 Cara Woman, no. 1 · gives way 3 Carl Man, no. 2 · comes in
Of the members who aren’t of the minority gender, none has a lower quotient than Cara (60 ÷ 1 = 60).
Carl is the next candidate of the minority gender on the same list, and takes the seat (§ 15(5) no. 1 WO).
Seat 2 2 Bo Diverse, no. 1 · gives way 4 Dirk Man, no. 1 · comes in
Of the members who aren’t of the minority gender, none has a lower quotient than Bo (120 ÷ 1 = 120), and lots settled the tie.
List 2 (Ost) has no unelected candidate of the minority gender. Of the lists that do, List 4 (West) has the highest unused quotient (60 ÷ 1 = 60), and lots settled the tie. The seat moves there, to Dirk (§ 15(5) no. 2 WO).
The minimum is now met.
Drawing of lots
3 lists have exactly the same quotient, with only 1 seat left (§ 15(2) WO). List 1 (Nord): 120 ÷ 2 = 60; List 3 (Süd): 60 ÷ 1 = 60; List 4 (West): 60 ÷ 1 = 60.
Drawn for a seat: List 3 (Süd).
Drawn by Ute Maas. Method: Slips
2 members have exactly the same quotient, and 1 of them must give way to the minority gender (§ 15(5) no. 1 WO). Ada, List 1 (Nord): 120 ÷ 1 = 120; Bo, List 2 (Ost): 120 ÷ 1 = 120.
Drawn to give way: Bo, List 2 (Ost).
Drawn by Ute Maas. Method: Slips
2 lists have exactly the same quotient for a seat that moves to the minority gender (§ 15(5) no. 2 WO). List 1 (Nord): 120 ÷ 2 = 60; List 4 (West): 60 ÷ 1 = 60.
Drawn for a seat: List 4 (West).
Drawn by Ute Maas. Method: Slips
Drawings that don’t count
2 lists have exactly the same quotient, with only 1 seat left (§ 15(2) WO). List 3 (Süd): 80 ÷ 1 = 80; List 4 (West): 80 ÷ 1 = 80.
Drawn for a seat: List 4 (West).
Drawn by Ute Maas. Method: Slips
The count no longer reaches this tie.
Elected members
Seat Name Gender List and place Quotient
1 Ada Woman 1 Nord, no. 1 120 ÷ 1 = 120 lots
2 Dirk Man 4 West, no. 1 60 ÷ 1 = 60 minimum lots
3 Carl Man 3 Süd, no. 2 60 ÷ 1 = 60 minimum lots
Reserves
List 1 (Nord)
Anke Woman
Arno Man
List 2 (Ost)
Bo Diverse
List 3 (Süd)
Cara Woman
List 4 (West)
None
List 5 (Mitte)
None
Reserves step in from the list of the member they replace, in this order. If that would leave the minority gender below its minimum, the next reserve of that gender comes first (§ 25(2) BetrVG).
Incidents
None were recorded.
The election committee
Ute Maas Chair Signed on screen, 1 March 2027
Farid Rahimi Member
Lena Schubert Member Signed on screen, 1 March 2027
