{
  "columns": [
    {"kind":"number","name":"Days","decimal_places":0,"allowed":">= 0"},
    {"kind":"number","name":"Amount","decimal_places":2,"allowed":"> 0"},
    {"kind":"choice","name":"Reason","choices":"damaged, late, unwanted"},
    {"kind":"choice","name":"Opened","choices":"yes, no"}
  ],
  "rows": [
    {"cells":["<= 90","*","damaged","*"],"outcome":"refund"},
    {"cells":["<= 30","*","late","*"],"outcome":"refund"},
    {"cells":["<= 30","*","unwanted","no"],"outcome":"refund"},
    {"cells":["<= 30","< 50","unwanted","yes"],"outcome":"store credit"},
    {"cells":["<= 30","> 50","unwanted","yes"],"outcome":"no refund"},
    {"cells":["30..90","*","late, unwanted","*"],"outcome":"store credit"},
    {"cells":["<= 14","< 20","damaged","*"],"outcome":"replace"},
    {"cells":["91..365","*","*","*"],"outcome":"no refund"},
    {"cells":["> 365","*","*","*"],"outcome":"no refund"}
  ]
}
