# `register COMPANY ISSUED` is followed by its holdings, each `person ID SHARES` or
# `company ID SHARES`. `ownerless COMPANY` has no owners. Any other company is unavailable.

register Bakery 1000
  company Mills 500
  company Apex 200
  company Freight 200
  person Ann 60
  company Nominees 30

# Bakery owns part of its own shareholder.
register Mills 100
  company Apex 45
  company Bakery 40
  person Ann 15

register Freight 10
  company Apex 1
  company Trust 9

register Apex 3
  person Bo 2
  person Ann 1

ownerless Trust
