# Reviews

## 2027-01-07, of commit 06fefd8
One bug, of speed. I saw no wrong answer and no lost data.

### Bug: two large rows in an unrelated table turn a second's extraction into minutes
**Input.** Orders and invoices refer to each other in a long chain. `docs` has no references, and
the plan doesn't mention it.

    cat > s <<'END'
    table orders { id: int  prev: int?  key (id)  reference (prev) to invoices }
    table docs { id: int  body: text  key (id) }
    table invoices { id: int  o: int  key (id)  reference (o) to orders }
    END
    (echo id,prev; echo 0,; seq 999999 | awk '{print $1 "," $1-1}') > orders.csv
    (echo id,o; seq 0 999999 | awk '{print $1 "," $1}') > invoices.csv
    python3 -c "print('id,body'); [print(f'{i},' + 'x' * 10_000_000) for i in range(2)]" > docs.csv
    echo 'start invoices where id = 99999' > p
    excerpt create db s
    excerpt load db orders.csv invoices.csv
    time excerpt extract before --from db --plan p
    excerpt load db docs.csv
    time excerpt extract after --from db --plan p

**Right answer.** Both take about a second. They copy the same 200,000 small rows, and neither needs
a row of `docs`. Nothing limits a text's size, and tables that refer in circles are the spec's main
case.

**What it did.** The first took 0.8 s and the second **223 s** (227 s in another run). The rows were
right. It depends on the sizes and on what was loaded when:
- With four documents of 1 MB, loaded together with one more invoice, it took 12 s.
- With only 100,000 orders and invoices in the source, it wasn't slow.
- It needs no chain. Take `users (id)`, `docs` and `ev (id, u)`, in that order, where `u` refers to
  `users`. Load 100,000 users, 200,000 events (two each) and the two documents in one command. A
  plan of `start ev where u = N` for each user took 74 s, and 2.7 s with documents of 10 bytes.

### For the owner to decide
README.md or NOTES.md names the first three, so they aren't bugs. I tried each, and it could hurt.
1. **A masked reference's real value stays in the copy.** Say that `orders (buyer)` refers to
   `accounts`, whose key is an email address, and the plan is `start orders`,
   `cut orders (buyer) to accounts` and `mask orders (buyer) with null`. No dump shows an address,
   so the copy looks safe to hand around. But `explain COPY orders 1` prints `referred to accounts
   ('ana@real.example')`. Without the cut, the real accounts are copied too, and `explain` ties each
   to an order. No plan can copy those orders and hide those addresses, and `extract` gives no
   warning. Should it warn, or should `explain` leave that key out?
2. **A copy holds every value of a start's list, though it shows only five.** With
   `start u where email in (…)` and `mask u (email)`, `summary` prints five real addresses, and the
   file `catalog` has all of them in plain text. Should a start on a masked column get a warning?
3. **A mask on a reference can waste a whole extraction.** If its value names a row that the source
   has and the copy doesn't, `preview` passes, and `extract` fails only at its end. Adding the
   missing start makes another plan, so none of the work is kept. Should the mask bring in its row?
4. **A CSV file that's cut short in its last cell loads without a word,** if that cell isn't quoted:
   `501,cut@sho` became a row. CSV needs no final newline, so this may be what you want. Should a
   missing one get a warning?

### What I tried
- About 22,000 random schemas, databases and plans through the built program, against a model of my
  own. They had keys of several columns, references that share columns, circles, lists, limits, cuts,
  masks, keywords as names, odd texts, the extreme ints, and pauses with changing batch sizes. All
  agreed on the rows, the totals and which masks are refused.
- About 5,400 kills of masked extractions. Over 1,000 left a temporary file with a real value in it.
  Once resumed, every copy was the same, and none of its files had a masked value.
- 2,500 sources, paused copies and finished ones, each with a file that was flipped, cut short,
  swapped or removed. Each command failed or gave the right answer, and `check` found every fault in
  a finished copy.
- Three loads at once beside a reader, a source that changed during a pause, links, a copy into or
  inside its source, `dump` piped into `load`, malformed CSV, and keys that look like options.
- Chains of a million rows, 100,000 starts, three lists of 200,000 values in one start, 2,000 tables
  and a cell of 2 million lines. None took over 17 s.

One small thing: with their output on a full disk, `check` and `summary` say so but exit with 101,
where `dump` and `schema` exit with README.md's 1.

## 2027-01-07, a second review, of commit cdaa7d1
One new bug, which gives wrong rows without warning. The code is as the first review saw it.

### Bug: an extraction resumes from a source that has changed, and mixes old rows with new
**Input.** Account 19 holds 500, and the others hold nothing. An extraction is paused, and the
source is rebuilt from a newer export, in which that money has moved to account 2876. Rebuilding is
the only way to change a value in a store.

    echo 'table accounts { id: int  balance: int  key (id) }' > s
    echo 'start accounts' > p
    build() {
      (echo id,balance; seq 5000 | awk -v n=$1 '{print $1 "," ($1 == n ? 500 : 0)}') > accounts.csv
      rm -rf db; excerpt create db s; excerpt load db accounts.csv
    }
    build 19
    excerpt extract copy --from db --plan p --batch 1000 --stop-after 11
    build 2876
    excerpt extract copy --from db --plan p
    excerpt dump copy accounts | grep ',500$'

**Right answer.** The second `extract` is refused with "the source has changed", as it is after
`build 2875` or `build 2877`. NOTES.md says that an extraction resumes only with an unchanged
source, and SPEC.md says that a resumed one gives the same rows as an uninterrupted one.

**What it did.** It printed `copied 5,000 rows` and exited with 0, and `check` passes. The copy has
**both `19,500` and `2876,500`**, so it holds 1,000 where each source held 500.
- With the two builds in the other order, the copy holds no money at all.
- If the first extraction had finished, the second reports success and leaves the old rows.
- With the first store's `rows-0.run` put in place of the second's, `check db` passes, and `dump`
  gives the old balances.
- It's rare, but it takes only ordinary edits. Of all the pairs of accounts that the money could
  move between, 720 give two sources with identical catalogs, or about 1 in 17,000. Among 3,000
  users with indexed addresses of varied lengths, moving a flag from one user to another did so for
  about 1 pair in 4,400.

### For the owner to decide
1. **A comment can swallow a mask, if the plan's lines end in a lone CR.** With
   `printf "start u where id = 1 # Ana\rmask u (email) with 'x'\r"` as the plan, `extract` succeeds
   and copies the real address. Without the comment, it's masked. Few editors save such files. A CSV
   file with a lone CR is refused: should a plan be too?
2. **`summary` can make a copy look safer than it is.** Rows that are loaded later aren't masked or
   counted, as you asked. So after a load of real addresses, `summary` still ends with
   `mask u (email) with 'x'`, and shows no sign of them. Should it say that rows were added?
3. **A copy of a private store isn't private.** After `chmod -R go-rwx db`, a copy of `db` could be
   read by everyone, under the usual umask. Should it take its source's permissions?

### What I tried
Apart from the above, all of this gave the right answers.
- Stores, paused copies and finished copies made by five older builds (6ee8044, 4d8d7e0, 8b00eb4,
  bb9c695 and 62aa60b), and taken up by this one. About 4,000 of those copies were paused.
- About 22,000 random extractions, including those, against a model of my own. They went three deep,
  as copies of copies with loads in between, and had indexed texts larger than a block. I checked
  the rows, the totals in `summary`, and that every line of 120,000 explanations was true.
- A store of 4.6 GB, a chain of a million random text keys, 500 tables that each had a `children`
  line, a cut and a mask, 3,000 loads of one row, keys of 6 KB, and 999 conditions in one start.
  None took over 32 s or 222 MB.
- Loads and extractions that hit a limit on file size and were run again, and four extractions
  racing for one folder.
- Odd paths, options in any order, plans from a pipe, closed standard streams, and CSV with Latin-1,
  NULs, lone CRs, blank lines and byte-order marks inside cells.

One small thing: `preview` prints a start's line breaks and terminal escapes as they are, where
`summary` prints U+FFFD for each, even in a mask's value.
