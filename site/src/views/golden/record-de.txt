Unterzeichnet
Wahlniederschrift · § 16 WO
Wahl des Betriebsrats
Klinik am Weserbogen gGmbH
Der Wahlvorstand hat die Stimmen am 23.04.2026 ausgezählt und folgendes Ergebnis festgestellt. Größe des Betriebsrats: 3 Sitze.
Abgegebene Stimmen
Wahlberechtigte
400
Persönliche Stimmabgabe
307
Briefwahl
57
Abgegebene Stimmen
364
Gültige Stimmen
360
Ungültige Stimmen
4
Die Zahlen stimmen überein: 360 + 4 = 307 + 57 = 364. Die Wahlbeteiligung betrug 91,0 %.
Stimmen und Sitze der Listen
Liste Stimmen Anteil Sitze nach Höchstzahlen Sitze endgültig
1 Nord 120 33,3 % 1 1
2 Ost 120 33,3 % 1 0
3 Süd 60 16,7 % 1 1
4 West 60 16,7 % 0 1
5 Mitte 0 0,0 % 0 0
Höchstzahlen und ihre Verteilung
Teiler 1 · Nord 2 · Ost 3 · Süd 4 · West
÷ 1 120 Sitz 1 120 gibt Sitz 2 ab 60 Sitz 3 60 erhält Sitz 2
÷ 2 60 60 keine Person 30 30 keine Person
Teiler 5 · Mitte
÷ 1 0
Liste 2 (Ost) enthält für 120 ÷ 2 = 60 keine weitere Person. Die folgenden Höchstzahlen der anderen Listen rücken nach (§ 15 Abs. 3 WO).
Liste 5 (Mitte) hat keine Stimme erhalten und stellt weder Mitglieder noch Ersatzmitglieder.
Geschlecht in der Minderheit
Männer erhalten mindestens 2 Sitze. Nach den Höchstzahlen allein sind es 0, also 2 zu wenig.
Sitz 3 3 Cara weiblich, Platz 1 · weicht 3 Carl männlich, Platz 2 · rückt ein
Unter den Gewählten, die nicht dem Geschlecht in der Minderheit angehören, hat niemand eine niedrigere Höchstzahl als Cara (60 ÷ 1 = 60).
Carl ist auf derselben Liste die nächste Person des Geschlechts in der Minderheit und erhält den Sitz (§ 15 Abs. 5 Nr. 1 WO).
Sitz 2 2 Bo divers, Platz 1 · weicht 4 Dirk männlich, Platz 1 · rückt ein
Unter den Gewählten, die nicht dem Geschlecht in der Minderheit angehören, hat niemand eine niedrigere Höchstzahl als Bo (120 ÷ 1 = 120); bei Gleichstand entschied das Los.
Liste 2 (Ost) enthält keine nicht berücksichtigte Person des Geschlechts in der Minderheit. Unter den Listen mit einer solchen Person hat Liste 4 (West) die folgende Höchstzahl (60 ÷ 1 = 60); bei Gleichstand entschied das Los. Der Sitz geht dorthin über, an Dirk (§ 15 Abs. 5 Nr. 2 WO).
Die Mindestzahl ist damit erreicht.
Losentscheid
3 Listen haben dieselbe Höchstzahl; zu vergeben: 1 Sitz (§ 15 Abs. 2 WO). Liste 1 (Nord): 120 ÷ 2 = 60; Liste 3 (Süd): 60 ÷ 1 = 60; Liste 4 (West): 60 ÷ 1 = 60.
Einen Sitz erhält nach dem Los: Liste 3 (Süd).
Gezogen von Ute Maas. Verfahren: Slips
2 Gewählte haben dieselbe Höchstzahl; an das Geschlecht in der Minderheit abzugeben: 1 Sitz (§ 15 Abs. 5 Nr. 1 WO). Ada, Liste 1 (Nord): 120 ÷ 1 = 120; Bo, Liste 2 (Ost): 120 ÷ 1 = 120.
Nach dem Los weicht: Bo, Liste 2 (Ost).
Gezogen von Ute Maas. Verfahren: Slips
2 Listen haben dieselbe folgende Höchstzahl für einen Sitz, der auf das Geschlecht in der Minderheit übergeht (§ 15 Abs. 5 Nr. 2 WO). Liste 1 (Nord): 120 ÷ 2 = 60; Liste 4 (West): 60 ÷ 1 = 60.
Einen Sitz erhält nach dem Los: Liste 4 (West).
Gezogen von Ute Maas. Verfahren: Slips
Losentscheide ohne Wirkung
2 Listen haben dieselbe Höchstzahl; zu vergeben: 1 Sitz (§ 15 Abs. 2 WO). Liste 3 (Süd): 80 ÷ 1 = 80; Liste 4 (West): 80 ÷ 1 = 80.
Einen Sitz erhält nach dem Los: Liste 4 (West).
Gezogen von Ute Maas. Verfahren: Slips
Zu diesem Gleichstand kommt es bei der Sitzverteilung nicht mehr.
Gewählte Mitglieder
Sitz Name Geschlecht Liste und Platz Höchstzahl
1 Ada weiblich 1 Nord, Platz 1 120 ÷ 1 = 120 Los
2 Dirk männlich 4 West, Platz 1 60 ÷ 1 = 60 Mindestsitz Los
3 Carl männlich 3 Süd, Platz 2 60 ÷ 1 = 60 Mindestsitz Los
Ersatzmitglieder
Liste 1 (Nord)
Anke weiblich
Arno männlich
Liste 2 (Ost)
Bo divers
Liste 3 (Süd)
Cara weiblich
Liste 4 (West)
Keine
Liste 5 (Mitte)
Keine
Ersatzmitglieder rücken in dieser Reihenfolge aus der Liste des zu ersetzenden Mitglieds nach. Würde dadurch die Mindestzahl unterschritten, hat die nächste Person des Geschlechts in der Minderheit Vorrang (§ 25 Abs. 2 BetrVG).
Zwischenfälle und sonstige Ereignisse
Es wurden keine vermerkt.
Der Wahlvorstand
Ute Maas Vorsitz Am Bildschirm gezeichnet, 01.03.2027
Farid Rahimi Mitglied
Lena Schubert Mitglied Am Bildschirm gezeichnet, 01.03.2027
