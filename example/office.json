{
  "kinds": [
    {
      "name": "passport",
      "shapes": ["@ #### ####", "@@ ### ####"],
      "check": "icao",
      "words": ["passport", "travel document", "pp no"],
      "approved": ["example/share/cases"]
    },
    {
      "name": "national ID",
      "shapes": ["###-###-###"],
      "check": "luhn",
      "words": ["national ID", "ID number"],
      "approved": ["example/share/cases"]
    }
  ],
  "harmless_words": ["invoice", "inv", "order", "receipt", "phone"]
}
