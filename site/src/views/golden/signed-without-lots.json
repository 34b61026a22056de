{
  "format": "works-council-election-record 1",
  "dossier": {
    "form": {
      "workplace": "Lindner Fördertechnik GmbH, Werk Kassel",
      "counted_on": "2026-03-19",
      "committee": [
        {
          "id": 1,
          "name": "Renate Albers"
        },
        {
          "id": 2,
          "name": "Tobias Kranz"
        },
        {
          "id": 3,
          "name": "Aylin Sezer"
        }
      ],
      "seats": "5",
      "minority": "women",
      "minimum": "2",
      "lists": [
        {
          "id": 4,
          "name": "Nord",
          "nominees": [
            {
              "id": 5,
              "name": "Arne Abel",
              "gender": "man"
            },
            {
              "id": 6,
              "name": "Axel Adler",
              "gender": "man"
            },
            {
              "id": 7,
              "name": "Anton Amsel",
              "gender": "man"
            }
          ],
          "votes": "120"
        },
        {
          "id": 8,
          "name": "Süd",
          "nominees": [
            {
              "id": 9,
              "name": "Bernd Bach",
              "gender": "man"
            },
            {
              "id": 10,
              "name": "Boris Beck",
              "gender": "man"
            },
            {
              "id": 11,
              "name": "Britta Blum",
              "gender": "woman"
            }
          ],
          "votes": "120"
        },
        {
          "id": 12,
          "name": "West",
          "nominees": [
            {
              "id": 13,
              "name": "Carl Cohn",
              "gender": "man"
            },
            {
              "id": 14,
              "name": "Clara Cramer",
              "gender": "woman"
            }
          ],
          "votes": "70"
        }
      ],
      "eligible": "310",
      "in_person": "310",
      "postal": "0",
      "cast": "310",
      "spoiled": "0",
      "drawings": [],
      "incidents": ""
    },
    "signatures": [
      {
        "member": 1,
        "signed_on": "2026-05-01",
        "code": "4C90-554C-1962-3AA2-560D"
      },
      {
        "member": 2,
        "signed_on": "2026-05-01",
        "code": "4C90-554C-1962-3AA2-560D"
      }
    ],
    "declines": [
      {
        "nominee_id": 11,
        "name": "Britta Blum",
        "declined_on": "2026-05-04",
        "drawings": []
      }
    ],
    "corrections": [
      {
        "nominee_id": 9,
        "in_form": "Bernd Bach",
        "old_name": "Bernd Bach",
        "new_name": "Bernd Bachmann"
      }
    ]
  }
}
