All goes well:
  keys on sign on
  keys on menu
  keys on transfer
  SUBMIT on confirm
  => done, from 10442871, to 20993310, amount 1250.00, reference RENT-01
A broadcast interrupts:
  keys on posted
  keys on menu
  keys on transfer
  keys on broadcast
  SUBMIT on confirm
  => done, from 10442871, to 20993310, amount 80.00, reference GAS-02
The application is busy:
  keys on posted
  keys on menu
  keys on transfer
  keys on busy
  keys on transfer
  SUBMIT on confirm
  => done, from 10442871, to 20993310, amount 31.00, reference POWER-08
The application crashes on the way:
  keys on posted
  keys on menu
  wait: the screen matches no description
  reconnect: the screen matches no description
  keys on sign on
  keys on menu
  keys on transfer
  SUBMIT on confirm
  => done, from 10442871, to 20993310, amount 42.10, reference WATER-03
The answer to the submit is lost:
  keys on posted
  keys on menu
  keys on transfer
  SUBMIT on confirm
  reconnect: the application didn't answer
  keys on sign on
  keys on menu
  keys on inquiry
  keys on history
  => found by the lookup, account 10442871
     reference=PHONE-04 to=20993310 amount=9.99
The submit itself is lost:
  keys on history
  keys on menu
  keys on transfer
  SUBMIT on confirm
  reconnect: the application didn't answer
  keys on sign on
  keys on menu
  keys on inquiry
  keys on history
  => needs a person: the lookup didn't find the record, though it may still come
The bank says no:
  keys on sign on
  keys on menu
  keys on transfer
  SUBMIT on confirm
  => refused, reason OVER THE DAILY LIMIT, from 10442871, to 20993310, amount 9000.00, reference CAR-06
The reference is too long:
  => not started: reference: the value is too long for its field
The account's history:
  keys on transfer error
  keys on menu
  keys on inquiry
  keys on history
  => done, account 10442871
     reference=RENT-01 to=20993310 amount=1250.00
     reference=GAS-02 to=20993310 amount=80.00
     reference=POWER-08 to=20993310 amount=31.00
     reference=WATER-03 to=20993310 amount=42.10
     reference=PHONE-04 to=20993310 amount=9.99
The payee BAKER:
  keys on history
  keys on menu
  keys on customer
  keys on payees
  keys on payees
  keys on payees
  keys on payees
  keys on payees
  => done, name BAKER, status ACTIVE
The payee EVANS:
  keys on payee
  keys on menu
  keys on customer
  keys on payees
  => failed: more than one row of the list matches, so none was picked
