{
  "watch": {"payee": 4},
  "stages": [
    {
      "name": "validate",
      "run": "awk -f validate.awk",
      "may": ["reject"],
      "main_to": "split",
      "reject_to": "review"
    },
    {
      "name": "review",
      "run": "awk -f review.awk",
      "may": ["reject"],
      "may_change": ["payee"],
      "main_to": "split"
    },
    {"name": "split", "run": "awk -f split.awk", "may": ["split"], "main_to": "order"},
    {"name": "order", "run": "sort", "main_to": "batch"}
  ]
}
