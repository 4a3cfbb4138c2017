// A finished copy keeps no trace of what a mask replaced, or of the key that a cleared and masked
// reference held.
import server/scenarios { power_loss, run_command, write_file }
import ../values { Value }
import ./fixtures {
  letters_plan, masked_customers, masked_plan, order_explained, with_bank, with_letters,
  with_people,
}
import ./helpers { output_of, traces_in }

test "a copy's indexes have its masked values, and not the real ones" with scenarios {
  with_people(masked_plan, () => {
    lines = List.filled_by(200, n => "{100 + n},N{n},n{n}@mail.example,{1800 + n},\n")
    write_file("customers.csv", "id,name,email,born,referrer\n{lines.join("")}")
    _ = output_of("load people customers.csv")
    write_file(
      "plan",
      "start customers mask customers (email) with 'x' mask customers (born) with 7",
    )
    _ = output_of("extract small --from people --plan plan")

    write_file(
      "search.plan",
      "start customers where email = 'n5@mail.example' start customers where born = 1805 start customers where born = 7 and name = 'N5'",
    )
    expect output_of("preview small search.plan").lines().map(line => line.cut(':').1) == [
      " look up 0 of 206 rows by the index on (email)",
      " look up 0 of 206 rows by the index on (born, name)",
      " look up 1 of 206 rows by the index on (born, name)",
    ]
    _ = output_of("extract again --from small --plan search.plan")
    expect output_of("dump again customers") == "id,name,email,born,referrer\n105,N5,x,7,\n"
  })
}

test "whatever stops an extraction, no file of the finished copy has what a mask replaced"
    with scenarios {
  set_time_limit(120s)
  cut = each("", "cut customers (referrer) to customers")
  real: List<Value> = [
    :text("Ana"),
    :text("Cole"),
    :text("ana@mail.example"),
    :text("cole@mail.example"),
    :int(1990),
    :int(2001),
  ]
  masks = masked_plan.lines().filter(line => line.starts_with("mask")).join(" ")
  with_people("start customers where id <= 5 {masks} {cut}", () => {
    expect traces_in("people", real) == real
    command = "extract small --from people --plan plan --batch 2 --checkpoint 4 --buffer 1"
    if simulate(() => run_command(command)).exit_code == 0 { power_loss() }

    _ = output_of(command)
    expect output_of("dump small customers") == "{masked_customers}\n"
    expect traces_in("small", real) == []
  })
}

test "a copy doesn't keep an address that's both cleared and masked" with scenarios {
  with_bank(() => {
    expect output_of("extract small --from older --plan bank.plan")
      == "copied 31 rows\nbatches of keys: 0 by lookups, 2 by scans\ncleared 3 references\n"
    expect output_of("explain small orders 1") == "{order_explained}\n"
    expect traces_in("small", [:text("ana@mail.example"), :text("shop@mail.example")])
      == [:text("shop@mail.example")]

    // An older release's copy has the address in its files, but it isn't shown.
    expect output_of("explain finished orders 1") == "{order_explained}\n"
  })
}

type LetterColumn = town | street | door | sender | note

test "a copy keeps what a cleared reference held just if none of its columns is masked" (
  is_null_by_column: Map<LetterColumn, Bool>,
) with scenarios {
  masks = is_null_by_column.map((column, is_null) => {
    "mask letters ({column.name}) with {if is_null { "null" } else { "'Bath'" }}\n"
  })

  hides_home = [LetterColumn.town, :street, :door].any(column => is_null_by_column.has(column))
  hides_sender = is_null_by_column.has(:sender)
  with_letters(masks.join("") + letters_plan, () => {
    expect output_of("extract small --from post --plan plan --batch 1 --checkpoint 1")
      .ends_with("\ncleared 4 references\n")
    expect traces_in("small", [:text("Mill Lane"), :text("Rose Cottage")]).is_empty() == hides_home
    expect traces_in("small", [:text("ana@mail.example")]).is_empty() == hides_sender

    home = if hides_home { "a row of homes" } else { "homes ('Bath', 'Mill Lane', 'Rose Cottage')" }
    sender = if hides_sender { "a row of people" } else { "people ('ana@mail.example')" }
    expect output_of("explain small letters 1").lines()[1..] == [
      "letters (1) referred to {home}, cleared by: cut letters (town, street, door) to homes",
      "letters (1) referred to {sender}, cleared by: cut letters (sender) to people",
    ]
  })
}

test "whatever stops an extraction, the finished copy has no key that's cleared and masked"
    with scenarios {
  set_time_limit(120s)
  masks = "mask letters (door) with 'x' mask letters (sender) with null"
  with_letters("{letters_plan} {masks}", () => {
    command = "extract small --from post --plan plan --batch 1 --checkpoint 1"
    if simulate(() => run_command(command)).exit_code != 0 { _ = output_of(command) }

    power_loss()
    held: List<Value> = [:text("Mill Lane"), :text("Rose Cottage"), :text("ana@mail.example")]
    expect traces_in("post", held) == held and traces_in("small", held) == []
  })
}
