{
  "format": "works-council-election-record 1",
  "dossier": {
    "form": {
      "workplace": "Lindner Fördertechnik GmbH, Werk Kassel",
      "counted_on": "2062-03-19",
      "committee": [
        {"id": 1, "name": "Renate Albers"},
        {"id": 2, "name": "Tobias Kranz"},
        {"id": 3, "name": "Aylin Sezer"}
      ],
      "seats": "3",
      "minority": "women",
      "minimum": "1",
      "women_employed": "128",
      "men_employed": "250",
      "lists": [
        {
          "id": 4,
          "name": "Gemeinsam stark",
          "nominees": [
            {"id": 5, "name": "Markus Vogel", "gender": "man"},
            {"id": 6, "name": "Sabine Krüger", "gender": "woman"},
            {"id": 7, "name": "Cem Yıldız", "gender": "man"},
            {"id": 8, "name": "Jens Hartmann", "gender": "man"},
            {"id": 9, "name": "Piotr Nowak", "gender": "man"},
            {"id": 10, "name": "Leonie Brandt", "gender": "woman"},
            {"id": 11, "name": "Fatma Aksoy", "gender": "woman"}
          ],
          "votes": "100"
        },
        {
          "id": 12,
          "name": "Schicht und Werkstatt",
          "nominees": [
            {"id": 13, "name": "Dirk Lehmann", "gender": "man"},
            {"id": 14, "name": "Goran Petrović", "gender": "man"},
            {"id": 15, "name": "Uwe Sommer", "gender": "man"},
            {"id": 16, "name": "Kim Neubauer", "gender": "diverse"}
          ],
          "votes": "100"
        },
        {
          "id": 17,
          "name": "Frischer Wind",
          "nominees": [
            {"id": 18, "name": "Jonas Weidner", "gender": "man"},
            {"id": 19, "name": "Rafael Costa", "gender": "man"},
            {"id": 20, "name": "Miriam Okafor", "gender": "woman"},
            {"id": 21, "name": "Hanna Thiele", "gender": "woman"}
          ],
          "votes": "100"
        }
      ],
      "eligible": "372",
      "in_person": "254",
      "postal": "61",
      "cast": "315",
      "spoiled": "15",
      "drawings": [
        {
          "draw": {
            "tie": {
              "question": "last_seat",
              "quotients": [
                {"list": 0, "votes": 100, "divisor": 1},
                {"list": 0, "votes": 100, "divisor": 1}
              ],
              "room": 1
            },
            "drawn": [{"list": 0, "votes": 100, "divisor": 1}]
          },
          "list_ids": [22, 4],
          "drawn_by": "Renate Albers",
          "method": "A coin"
        },
        {
          "draw": {
            "tie": {
              "question": "last_seat",
              "quotients": [
                {"list": 0, "votes": 100, "divisor": 1},
                {"list": 1, "votes": 100, "divisor": 1},
                {"list": 2, "votes": 100, "divisor": 1}
              ],
              "room": 2
            },
            "drawn": [
              {"list": 0, "votes": 100, "divisor": 1},
              {"list": 1, "votes": 100, "divisor": 1}
            ]
          },
          "list_ids": [4, 12, 17],
          "drawn_by": "Tobias Kranz",
          "method": "Dice"
        },
        {
          "draw": {
            "tie": {
              "question": "giving_way",
              "quotients": [
                {"list": 0, "votes": 100, "divisor": 1},
                {"list": 1, "votes": 100, "divisor": 1},
                {"list": 2, "votes": 100, "divisor": 1}
              ],
              "room": 1
            },
            "drawn": [{"list": 2, "votes": 100, "divisor": 1}]
          },
          "list_ids": [4, 12, 17],
          "nominee_ids": [5, 13, 18],
          "drawn_by": "Aylin Sezer",
          "method": "Slips"
        }
      ],
      "incidents": ""
    },
    "signatures": [
      {"member": 1, "signed_on": "2027-01-05", "code": "FAC9-BBD4-0005-437E-BF3C"},
      {"member": 2, "signed_on": "2027-01-05", "code": "FAC9-BBD4-0005-437E-BF3C"}
    ]
  }
}
