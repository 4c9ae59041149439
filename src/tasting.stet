// How the steward chooses the flights, pours the glasses, opens the tasting and serves it. Each of
// those jobs has a file in tasting/. They're parts of this module, and share its imports, since a
// call's address comes from its module, as in /_calls/tasting/open.
import calls { Edit, Seen }
import server/backend { After, Tx, User }
import ../share/scale { FlightLimit, min_judges, min_oils }
import ../share/varieties { Variety }
import ./access
import ./account
import ./flights
import ./glasses { Code, Pour }
import ./lots { Lots, Seed }
import ./sealed
import ./soundness
import ./state { Contest, SeatKey, State }
import ./votes

part tasting/flight_choice, tasting/sheet, tasting/opening, tasting/serving
