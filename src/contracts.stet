// The routes for contracts.
import error
import json { Json }
import sql { Row }
import server/db { Tx }
import server/http { Created }
import server/verbs { Verbs }
import ./access { Volunteer }
import ./texts { Description, Name }

pub fn add_routes(edit router: http.Router<Text>) { router.change("POST /contracts", add_contract) }

data ContractSheet is Json { agency: Name, number: Name, title: Description }
data Added is Json, Row { id: Int }

fn add_contract(caller: Volunteer, edit tx: Tx, sheet: ContractSheet) -> Created<Added> {
  Created(
    tx.execute_one<Added>("""
      insert into {access.own_contracts(caller)} (agency, number, title, entered_by)
      values ({sheet.agency}, {sheet.number}, {sheet.title}, {access.account_id(caller)})
      on conflict do nothing returning id
      """)
      else fail error.conflict("That contract has already been entered.")
  )
}
