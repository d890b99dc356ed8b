// A contested case's evidence statement, as it goes to the bank.
import browser
import icons { Icon }
import widgets/toasts
import ../desk
import ../rules/case { Case }
import ../rules/days { long }
import ../rules/explanation
import ../rules/statement { Statement }
import ../shelf

pub type Way = clipboard | file | paper

pub fn send(case: Case, way: Way) {
  claim before Clipboard.write(_) { last desk.warning_on(case) returned none }
  claim before Files.download(_) { last desk.warning_on(case) returned none }
  claim before Window.print() { last desk.warning_on(case) returned none }

  if desk.warning_on(case) is not none { return }
  filed = statement.of(case) else return
  text = filed.text(desk.policy.merchant)
  match way {
    :clipboard => if await Clipboard.write(text) {
      toasts.show("The statement was copied.", kind: :success)
    } else {
      toasts.show("This browser wouldn't copy it. Download it instead.", kind: :error)
    }
    :file => Files.download(File([text], "statement-{filed.dispute.id}-{filed.day}.txt"))
    :paper => Window.print()
  }
}

pub fn download_all() {
  claim before Files.download(_) {
    last desk.todays_bundle() returned given
      and not given.cases.is_empty()
      and every case in given.cases { desk.warning_on(case) returned none }
  }

  // It changes no case, and so no total, fee or chance.
  claim shelf.save_case never called and shelf.remove_case never called and shelf.clear never called

  made = desk.todays_bundle()

  // A deadline may have passed since the button was drawn.
  if not made.cases.is_empty() {
    Files.download(File([made.text(desk.policy.merchant)], "statements-{desk.today}.txt"))
  }

  if made.left_out() == 0 {
    toasts.show(made.notice(), kind: :success)
  } else {
    toasts.show(made.notice(), kind: :warning, duration: 10s)
  }
}

pub view Letter(case: Case, statement: Statement) {
  live warning = desk.warning_on(case)
  live is_withheld = @warning is not none

  <div class="letter-tray" class.withheld={@is_withheld}>
    if @warning is some(warning) {
      <p class="hold-up">
        <strong>
          if case.is_sent() {
            "This statement has already gone, and can't be sent again."
          } else {
            "This statement can't be sent."
          }
        </strong>
        " {explanation.warning(warning)}"
      </p>
    }
    <div class="row tools">
      <button class="small" disabled={@is_withheld} on.click={await send(case, :clipboard)}>
        <Icon name={icons.clipboard}/>"Copy"
      </button>
      <button class="small" disabled={@is_withheld} on.click={await send(case, :file)}>
        <Icon name={icons.download}/>"Download"
      </button>
      <button class="small" disabled={@is_withheld} on.click={await send(case, :paper)}>
        <Icon name={icons.printer}/>"Print"
      </button>
    </div>
    if not case.is_sent() { <NamePrompt/> }
    <Sheet statement={statement} merchant={desk.policy.merchant}/>
  </div>
}

view NamePrompt() {
  // The field mustn't go at the first letter.
  var has_typed = false

  fn set_name(name: Str) {
    @has_typed = true
    desk.set_merchant(name)
  }

  if @has_typed or desk.policy.merchant.is_blank() {
    <label class="name-prompt">
      "Add your company's name, so the bank knows who this is from"
      <input value={desk.policy.merchant} on.input={set_name(value)}/>
    </label>
  }
}

view Sheet(statement: Statement, merchant: Str) {
  <section class="letter light" aria-label="Evidence statement">
    <header><strong>{merchant}</strong><time>{long(statement.day)}</time></header>
    <h2>"Evidence statement for dispute {statement.dispute.id}"</h2>
    <dl>
      for (name, value) in statement.particulars() key name { <dt>{name}</dt><dd>{value}</dd> }
    </dl>
    <p>{statement.opening()}</p>
    <ol class="points">
      for at, point in statement.points key at {
        <li>
          {point.text} if point.citation() is some(cited) { " " <small>"[{cited}]"</small> }
        </li>
      }
    </ol>
    if not statement.records.is_empty() {
      <h3>"Records"</h3>
      <ol class="records">
        for record in statement.records key record {
          <li><time>{long(record.day)}</time>" "<span>{statement.describe(record)}</span></li>
        }
      </ol>
    }
  </section>
}
