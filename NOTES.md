# Notes

## Rules that must always hold
1. No claim goes out without every document that the time-bar clause names, and the tool's own time sheet never stands for one of them.
2. No claim goes out on or after the deadline counted from completed discharge.
3. The amount claimed is the time sheet's demurrage lines, with half-demurrage lines at half, times the rate per minute, rounded down to the cent. Half minutes are kept exactly, across ports too, and only the amount is rounded.
4. Each minute in port is charged at most once, and never while an agreed exception applies to it.
5. No claim is mailed unless a ledger that exists shows its voyage as unclaimed. So a voyage that's recorded as claimed is never mailed again, even through a symbolic link to the ledger.
6. The ledger records the attempt before any message is sent.
7. Starting a ledger never replaces or changes one that's there, even while others are working in that folder.
8. Half time and a pumping warranty never make a claim larger than it would be with neither.
9. Listing a moment never changes the amount or the deadline.
10. No row of an accepted statement is lost.

## Other rules
- Names of ports, causes, documents, vessels and voyages are compared without case, spaces or punctuation, except that two numbers stay apart: 1/23 isn't 12/3. A number counts in any script, so ２ is 2 and Ⅱ is II. Likewise Ａ is A, and the Turkish ı and İ are i. Accents count, and so do the vowel and tone signs of scripts such as Hindi and Thai. Optional marks, such as Arabic vowels, don't.
- In a voyage's number, 0 still counts as a number: 00/26 is 0/26, and not 26. A ledger may have a voyage in two spellings, and either attempt holds it.
- The vessel is on demurrage from the minute that laytime is used up, so an ordinary exception that begins at that minute counts.
- If only half a minute of laytime is left, a minute that would count in full counts just that half, and the vessel is on demurrage from the next minute.
- Without a pumping warranty, `discharge commenced` is only shown. It's still an error if it's repeated, at a loading port, before all fast or after discharge completed.
- A `discharge commenced` row with a `to` time is a delay. It doesn't stand for the milestone under a pumping warranty.
- A moment's time isn't checked, so it may lie in another port's call, or in the future.
- A moment is refused even if it spaces a cause's words differently. So "breakdown" refuses "break-down commenced", and "swell" refuses "ship's well sounded".
- Symbols, such as +, part a moment's words as punctuation does. If a moment has several causes in its name, the error gives the longest.
- A port is spelled as in its first row that isn't a moment.
- A port's `Pumping time` includes its slow minutes. `excused` may list a cause twice.
- A new line of the time sheet begins where a delay with an excepted or half-time cause begins or ends, and otherwise only where "Counts as" changes. Of overlapping delays that halve a line, it names the one that began first, or on a tie the earlier row.
- Delays may overlap, and the part of one that's outside its port's running time is ignored.
- A second call at a port needs its own name, such as "Rotterdam 2".
- A claim is refused if it comes to less than a cent, or if the hoses are disconnected in the future.
- An unknown field in charter.json is an error, so that a misspelled term isn't ignored.
- A document that's needed from each port needs a name for each in the clause. "Log" and "log.pdf" are two names, so the clause may list both.
- A sheet that the tool printed is a text, even in UTF-16, that begins with "TIME SHEET: " and has the sheet's "Charter party dated" row. If only such a sheet has a document's name, the document is reported as missing before any sheet is reported as old.
- In documents/, hidden files, Office's lock files (`~$log.xlsx`) and editors' backups (`log.txt~`, `#log.txt#`) are skipped, and a subfolder is an error.
- A document is taken for the time sheet by its name, compared as usual, or by its first line. That may spell the vessel and the voyage another way, follow a byte-order mark, or go on after the title and a space. A sheet for voyage 12/26 isn't one for voyage 12/2. A sheet that was only saved with other line ends is no longer exactly the present one.
- An emptied letter or a failed editor calls the claim off.
- A claim is refused if its terms, facts or documents have changed by the time that the clerk says yes.
- An edited letter is kept in the temporary folder until its claim has been sent, and the tool says where.
- The ledger's folder has to exist already, and a damaged ledger stops every command that needs it. For `start-ledger`, anything that's called ledger.json is a ledger, even a link that leads nowhere.
- What's wrong with a voyage's files is reported before the ledger is looked for. What depends on the clock, such as the deadline, is reported after.
- While one claim is going out, other sends and settlements wait for it. If the ledger is changed meanwhile all the same, the send leaves it alone, and its attempt has to be settled.
