// A rider's reconciliation, or the safe's, laid out like a till receipt.
import icons { Icon }
import ../console
import ../rules/books { Statement, safe_statement, statement_for }
import ../rules/rider { Rider }
import ../rules/safe { Safe }
import ../wording { naira, signed_naira }
import ./rider_cards { NoteStacks }

pub view StatementCard(index: Size, rider: Rider) {
  live statement = statement_for(rider.name, rider.load)

  <article class="receipt panel rider-{index}">
    <h3>{rider.name}</h3>
    <dl class="money">
      <Line label="Opening cash" figure={naira(@statement.opening)}/>
      <Line label="Collected" figure={signed_naira(@statement.collected)}/>
      <Line label="Deposited" figure={signed_naira(-@statement.deposited)}/>
      <Line label="Exchanges" figure={signed_naira(@statement.exchanged)}/>
      <Line label="Should be in the pouch" figure={naira(@statement.expected)} is_total/>
    </dl>
    <dl class="parcels">
      <Line label="Delivered for cash" figure="{@statement.parcels_for_cash}"/>
      <Line
        label="Paid by phone ({naira(@statement.paid_by_phone)})"
        figure="{@statement.parcels_by_phone}"
      />
      <Line label="Refused, and returned" figure="{@statement.parcels_refused}"/>
      <Line label="Undelivered, and returned" figure="{@statement.parcels_undelivered}"/>
      <Line label="Parcels loaded" figure="{@statement.parcels_loaded}" is_total/>
    </dl>
    <div class="counting" tabindex="-1">
      if rider.is_signed_off {
        <NoteStacks notes={rider.load.pouch.notes}/>
        <Stamp statement={@statement}/>
      } else {
        <button class="primary" on.click={console.give(:sign_off(index))}>
          <Icon name={icons.banknote}/>
          "Count {rider.name}'s pouch"
        </button>
      }
    </div>
  </article>
}

pub view SafeReceipt(safe: Safe) {
  live statement = safe_statement(safe)

  <article class="receipt panel safe">
    <h3>{@statement.rider}</h3>
    <dl class="money">
      <Line label="Opening cash" figure={naira(@statement.opening)}/>
      <Line label="Exchanges" figure={signed_naira(@statement.exchanged)}/>
      <Line label="Should be in the safe" figure={naira(@statement.expected)} is_total/>
    </dl>
    <div class="counting"><NoteStacks notes={safe.notes}/><Stamp statement={@statement}/></div>
  </article>
}

view Line(label: Str, figure: Str, is_total: Bool = false) {
  <div class.total={is_total}><dt>{label}</dt><dd>{figure}</dd></div>
}

view Stamp(statement: Statement) {
  <p class="stamp" role="status">
    "Counted {naira(statement.counted)} · "
    if statement.counted == statement.expected { "Balanced" } else { "Doesn't balance" }
  </p>
}
