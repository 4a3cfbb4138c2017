// A file that's damaged or can't be read is reported.
import io
import server/scenarios { main_host, read_file_bytes, run_command, write_file }
import ./fixtures { build_bank, with_bank, with_shop, with_tills }
import ./helpers { output_of, refusal }

test "check counts a sound store's rows, and reports a damaged file" with scenarios {
  damaged = each("shop/catalog", "shop/rows-0.run")
  with_shop(() => {
    expect output_of("check shop")
      == "customers: 5 rows\norders: 7 rows\nlines: 8 rows\nproducts: 4 rows\n"

    var contents = read_file_bytes(damaged) else panic("the store has that file")
    contents[100] ^= 1
    write_file(damaged, contents)
    for command in ["check shop", "dump shop orders"] {
      outcome = run_command(command)
      expect outcome.exit_code == 1
      expect outcome.stderr == "excerpt: the store is damaged: {damaged}\n"
    }
  })
}

test "a catalog that can't be read isn't taken for a missing one" with scenarios {
  with_shop(() => {
    main_host().edit_disk(disk => disk.denied.push("shop/catalog"))
    expect run_command("dump shop orders") == refusal("shop/catalog: access is denied")
  })
}

test "the file of rows from another version of a store is damage" with scenarios {
  set_time_limit(120s)
  with_bank(() => {
    build_bank("bank", 5000, 19)
    build_bank("other", 5000, 2876)
    main_host().run_function(() => io.rename("other/rows-0.run", "bank/rows-0.run"))
    for command in ["check bank", "dump bank accounts"] {
      outcome = run_command(command)
      expect outcome.exit_code == 1
      expect outcome.stderr == "excerpt: the store is damaged: bank/rows-0.run\n"
    }
  })
}

test "check notices damage to a copy's reasons" with scenarios {
  with_shop(() => {
    _ = output_of("extract small --from shop --plan ana.plan")
    write_file("small/reasons-0.run", "")
    expect run_command("check small") == refusal("the store is damaged: small/reasons-0.run")
  })
}

test "damage to the record of cleared references is reported" with scenarios {
  with_tills(() => {
    _ = output_of("extract small --from tills --plan tills.plan")
    write_file("small/cleared-0.run", "")
    for command in [
      "check small",
      "summary small",
      "explain small customers 3",
      "extract small --from tills --plan tills.plan",
    ] {
      outcome = run_command(command)
      expect outcome.exit_code == 1
      expect outcome.stderr == "excerpt: the store is damaged: small/cleared-0.run\n"
    }
  })
}
