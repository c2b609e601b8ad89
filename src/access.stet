// Who is calling, and which rows they may reach. No other module can name a table, so a statement
// takes each from one of these functions.
part access/sign_in, access/rights, access/drafts, access/player_ids, access/rows

import error
import json { Json }
import keys
import sql { Row }
import server/auth
import server/db { Tx }
import server/http { SignedIn, Staff }
import server/row
import server/tables
import server/verbs
