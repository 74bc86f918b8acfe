# Reviews

## 2027-01-07, at 2fa5924
I found four bugs, each in the built program with a relay on loopback. The first is serious but needs an unusual setup, and the others are small. I found no wrong amount or deadline. Every input below is a changed copy of example/, which claims USD 32,170.13.

### What I tried
- 1,500 random voyages with exceptions, half time, pumping, moments, mixed offsets and shuffled rows, against my own count of one minute at a time. The amounts, the sum of the printed demurrage lines and the moments' order all agreed.
- Odd times, headers, quotes, line ends, scripts, numbers and file names, and rows given twice.
- Two clerks at once, signals during a send, damaged ledgers, links, and a folder or a ledger that changed during the review.
- Relays that were slow or refused, editors that failed, and the deadline passing in the editor and at the relay.
- 20,000 moments, 20,000 delays and 2,000 ports took under a second each, and mailing a 200 MB scan took 2 s.
- I didn't try TLS, signing in, a network drive or a second user account.

### Bugs, worst first
**1. Clerks who reach one ledger.json through a link can mail a voyage twice, and lose a sent claim from the ledger.**
- Input: run `demurrage start-ledger books`, `mkdir b2` and `ln -s ../books/ledger.json b2/ledger.json`. One clerk has `DEMURRAGE_LEDGER=books`, and the other `b2`. Both run `send`, and say yes at the same instant. The relay takes 0.1 s to answer.
- Right: each voyage is mailed once and stays in the ledger, or else the link is refused. SPEC.md says that a recorded voyage is never mailed again, and NOTES.md that other sends wait for one that's going out. README.md asks for one folder for all clerks, but the tool takes the link without a warning, and NOTES.md counts a link as a ledger.
- Seen, with one voyage: it was mailed twice in 16 of 20 runs, and the ledger had one attempt.
- Seen, with voyages 12/26 and 13/26: both were mailed, but in 16 of 20 runs the ledger kept only one. The other clerk got exit 4, and advice to settle attempt 1, which was the other voyage's. A new `send` then mailed the lost voyage again.
- With the answers 50 ms apart nothing was lost or mailed twice, but with two voyages one was always left unconfirmed. With one folder, or a link to the folder, all 160 runs were right.

**2. The tool's own time sheet meets the time-bar clause, once it's printed into documents/.**
- Input: put "Time sheet" in the clause, and run `demurrage sheet v > v/documents/time-sheet.txt` and `demurrage send v`.
- Right: refused for a missing document, as it is before the sheet is printed. NOTES.md says "An empty file doesn't meet the time-bar clause, and nor does the time sheet that the tool makes."
- Seen: the claim was mailed, with the tool's unsigned sheet standing for the document. The same happens if it's saved as pumping-log.txt. If a printed copy is meant to count, it's NOTES.md that's wrong.

**3. An old time sheet that was saved as UTF-16 goes out beside the new one.**
- Input: run `demurrage sheet v | iconv -t UTF-16 > v/documents/sheet.txt`, which is how Windows PowerShell's `>` saves text. Change the rate to 26000, and send.
- Right: refused, as it is in UTF-8. README.md refuses a document that begins with this voyage's title unless it's the present sheet, and NOTES.md says that the title may follow a byte-order mark.
- Seen: a claim for USD 33,456.94 was mailed, with sheet.txt saying USD 32,170.13.

**4. A letter that's saved as Latin-1 is mailed with its accented letters destroyed.**
- Input: an editor that adds "Hilsen, Bjørn" in Latin-1, as `printf 'Hilsen, Bj\370rn\n' >> "$1"` does.
- Right: the letter as the editor left it, which README.md called proved, or else a refusal.
- Seen: "Bj�rn" was mailed. The clerk is shown that before the yes, but with no warning, and the kept copy has lost the ø too.

### For the owner to decide
These follow the rules as they're written, or lie in a gap that README.md or NOTES.md names. I tried each, and each could hurt.

The amount:
- **Should a delay that's written as two moments be caught?** Agents often write "bad weather commenced" and "bad weather ceased". With Ras Tanura's weather written so, both are listed as events, and the claim is USD 38,420.13, which is 6,250 too much. Before moments were allowed, such rows were an error. I'd decide this one first.
- A misspelled cause, such as "bad wether", costs the same.
- NOTES.md's open question cuts the other way: the moment "shifting to berth" is an error, even beside the delay of that name, so the clerk still has to delete or reword it.
- Nothing questions a mistyped date that leaves the times in order. With Ras Tanura's notice in 2025, the claim is USD 9,163,420.13. With its weather ending in 2027, it's USD 11,076.38.
- Under a warranty, an exception can raise the claim. With 20 hours warranted and discharge commenced at 13:00 on 26 December, Rotterdam's weather row takes it from USD 26,961.80 to USD 30,086.80.
- A letter was mailed with its rate edited to 52,000, and another that said "USD 3,170.13 (not USD 32,170.13)".

Claiming once:
- A voyage was mailed again as V12/26, 12/2026 or 1226, without "MT", and as ΑΘΗΝΑ after Αθηνά, since Greek capitals drop their accents. Each had the same ports and times as the first claim.
- It was also mailed again after an older ledger.json was put back, as from a backup.
- A claim on a second charterer of one voyage is refused as already made.
- ledger.lock is made with mode 644 under the usual umask, so a clerk with another account would need that changed by hand.

Documents:
- A file with only a newline meets the clause, and log.pdf meets both "Log" and "log.pdf".
- An old sheet goes out if the voyage number has been corrected since, or if a blank line comes before its title. So does a file called demurrage-time-sheet.pdf, whatever it says.
- Windows' Thumbs.db is mailed to the charterer.
- A document that's a link to a file elsewhere, such as a shared charter party, stops the claim with "access is denied" and advice to edit package.stet.

## 2027-01-07, second review, at f2063ed
I looked where the review above didn't, and found one new bug, in the built program with a relay on loopback. The code hasn't changed since that review, so its four bugs are still open. Every input below is a changed copy of example/, which claims USD 32,170.13.

### What I tried
- TLS by STARTTLS and on port 465, signing in with PLAIN and LOGIN, bad certificates, and a relay that withheld STARTTLS. No password went out unencrypted, or reached the editor's environment.
- Relays that refused in the middle of a mail, had a size limit, or took 45 s to confirm. A ledger that couldn't grow, before and after the mail. The ledger never said more than was known.
- vim and ed on a real terminal, with Ctrl-C, `:cq`, SIGTERM and a closed terminal. No saved edit was lost.
- What the relay received for long, quoted and non-Latin names and file names, and for letters with lone dots and long lines.
- 2,000 random voyages against the build from before moments (d744874). The output was the same for all. Adding moments to the 1,909 that were accepted changed no figure, deadline or line of the count.
- Text that resembles a time, a number or a row. facts.csv and ledger.json cut short at every byte. Odd paths, redirected input and output, and a release built as README.md says.
- 2,000 documents, 100 causes with 5,000 delays, and a ledger of 100,000 claims took under 2 s each.
- I didn't try a network drive or a second user account, since this machine's rules allow neither.

### The bug
**5. A span of time, such as 14:30-15:08, is taken for a time with its UTC offset. The claim is then too large, or goes out after its deadline.**
- Input: write the last row as a statement of facts often has it, `Rotterdam,hoses disconnected,2026-12-27 14:30-15:08,` and send.
- Right: exit 2, as for `2026-12-27 15:08`, or for the same span with spaces around its dash. README.md asks for each time with its UTC offset, and this has none. No port's clock is more than 12 hours behind UTC.
- Seen: a claim for USD 48,315.97 was mailed, which is 16,145.84 too much, with no warning. The sheet says `Hoses disconnected  2026-12-27 14:30-15:08`, just as the clerk meant it, but counts until 06:38 on the next day. With Ras Tanura's hoses at `2026-12-03 18:45-19:15` instead, the claim is USD 54,826.38.
- The deadline moves too. With `days` set to 11, a send at 16:25 UTC on 7 January was rightly refused, as time-barred since 13:00 UTC. With discharge completed at `2026-12-27 13:30-14:00` and the hoses as above, it was mailed.
- A morning's span, such as `09:45-10:30`, is accepted too, and may look like a real offset.

### More on bug 1
- To see it, keep the ledger under /tmp or $TMPDIR. Elsewhere, that review's link is refused with "access is denied". A link to a ledger.json in a subfolder is accepted outside those too.
- A hard link needs no race. After `ln books/ledger.json b2/ledger.json`, a send with `DEMURRAGE_LEDGER=b2` and then one with `books` both mailed the voyage.

### For the owner to decide
I tried each of these. None breaks a written rule, but each could hurt.
- **Should there be a way to correct a claim that was sent?** A rate typed as `25.000`, as a Norwegian clerk might, was mailed as a claim for USD 32.17. After that, `send` and `settle` both refuse, so the right claim can't go by this tool.
- **Should laytime be given in hours and minutes?** `72.30` is 72h 18m, and claims USD 208.33 more than 72h 30m does. 72h 20m can't be entered at all, since hours have two decimals and must come to whole minutes.
- **Should an extra column in facts.csv be an error,** as an unknown field in charter.json is? It's ignored, and can swallow a row. With a `remarks` column, and a ditto mark (`"`) typed on Ras Tanura's all fast and bad weather rows, the second row becomes part of a quoted remark. The weather is then charged, USD 6,250 too much, with no warning.
- A `y` that was typed before the letter was shown counts as the yes.
- A relay's own words aren't shown or recorded. For `550 5.7.1 blocked, see our policy`, the clerk gets the codes and "perhaps because of a sending limit or a setting".
- A relay on this machine that wants STARTTLS but no login can't be used. The tool never starts TLS with it, and its advice names `Relay.with_login_from_env`, which means nothing to a clerk.
