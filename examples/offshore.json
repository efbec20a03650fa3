{
  "title": "Offshore earthquake",
  "places": [
    {"name": "the province", "places": [
      {"name": "the coast", "places": [{"name": "Portsea"}, {"name": "Gull Bay"}, {"name": "Cape Wren"}]},
      {"name": "the uplands", "places": [{"name": "Highfield"}, {"name": "Mill Vale"}]}
    ]}
  ],
  "topics": [
    {
      "name": "tsunami",
      "scale": ["one metre", "three metres", "six metres", "ten metres"],
      "news": "Tsunami warning for {places}. Waves of {value} are expected. Go to high ground now.",
      "correction": "The tsunami warning for {places} has changed. Expect waves of {value}, not {previous}.",
      "raised": "The tsunami warning for {places} has been raised from {previous} to {value}. Go to high ground now.",
      "lowered": "The tsunami warning for {places} has been lowered from {previous} to {value}. Stay on high ground.",
      "withdrawal": "The warning of waves of {previous} for {places} has been lifted.",
      "urgent": {
        "repeat_seconds": 30,
        "reminder": "Once again, if you are in {places}, go to high ground. Waves of {value} are expected."
      }
    },
    {
      "name": "shaking",
      "scale": ["1", "2", "3", "4", "5", "6", "7"],
      "news": "Shaking of intensity {value} was felt in {places}.",
      "correction": "A correction: the intensity in {places} was {value}, and not {previous} as we said.",
      "withdrawal": "A correction: the report of intensity {previous} in {places} has been withdrawn."
    }
  ],
  "reports": [
    {"at_seconds": 0, "topic": "shaking", "place": "the coast", "value": "5"},
    {"at_seconds": 2, "topic": "shaking", "place": "Highfield", "value": "3"},
    {"at_seconds": 3, "topic": "shaking", "place": "Portsea", "value": "6"},
    {"at_seconds": 4, "topic": "tsunami", "place": "the coast", "value": "one metre"},
    {"at_seconds": 9, "topic": "shaking", "place": "the uplands", "value": "4"},
    {"at_seconds": 18, "topic": "tsunami", "place": "Gull Bay", "value": "three metres"},
    {"at_seconds": 60, "topic": "tsunami", "place": "the coast", "value": null}
  ]
}
