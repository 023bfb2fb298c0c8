# Reviews

Each review describes the commit that it names. Since then, gaps 4, 8 and 13 have been mended, and so have 11's
second pit and 12's inch mark. The second forms in 1 and 2 now get 409 too.

## 2027-01-07, at bcd3554

**I found no bug.** All of this was against the built server:

- **Answers.** 1,500 random pits, some filled in and some withdrawn, got the failure layer that a separate model
  of README.md's points gave. After a restart, the list, the map, the summary and 2,018 cell links agreed with
  that model under 120 filters.
- **Odd input.** `PATCH` bodies, dates, test codes, sites with markup, members' names and query strings, and CSV
  that was cut short, doubled, quoted, or in another encoding.
- **Callers.** A stranger, another member, a disabled member, another site's page and a replaced office account.
  One upload sent 32 times, 16 at once, stored one pit. Of eight different fills at once, one was kept.
- **Stored data.** A kill while busy lost none of 886 acknowledged pits, or their fills. A damaged photo gets 503,
  and the server won't start on a cut journal or on a folder that's in use. Data from the build before `PATCH`
  opens and can be filled in, and the data's folder may be a link.
- **Size.** A 50 MB upload took 0.5 seconds. With 8,000 pits of 1,000 layers and 100 tests, the slowest page took
  2.2 seconds. A repeat still gets 200 when its member's quota of files is full.

There was no browser, so I read the page's HTML and its event stream, and didn't see it drawn.

### For the owner to decide

These follow from gaps or rules that README.md and NOTES.md name. I saw each one, and each could hurt a user.
Layers are given as depths, hardness, grain type and size.

1. **A pit can be counted twice.** ann sends a pit with no aspect, and again with W. The office fills in W on the
   first, and that cell then has 2 pits and 2 propagated, from one ECTP. This is open question 2 in NOTES.md.
   Should such a fill get 409?
2. **A wrong fill can't be taken back.** The office fills in N, and ann sends her form again with the right
   aspect, S. She gets 201, and the summary counts the pit under both N and S until the first is withdrawn.
   Nothing shows that the N wasn't hers. Should the office be able to correct what was filled in?
3. **A marker can say that a test broke a layer that held.** With 0–35 1F RG 0.3, 35–36 F SH 4, 36–37 1F RG 0.3,
   37–39 4F FC 1, 39–120 P RG 0.5 and ECTP5@38, the facets broke. The map shows the hoar, in red, for "A test
   broke the likely layer". Should a near miss be marked as one?
4. **A pit that broke may not be red.** With 0–20, 20–40 and 40–41 all F PP 1, 41–100 1F RG 0.3, 100–120 F DH 4
   and CT11@30, the depth hoar wins by 6 points to 5. The marker is amber, like that of a pit where every test
   held. Should it show that the storm snow broke?
5. **A later pit hides an earlier one at the same place,** even if the earlier is red and the later isn't. Both
   have a row. And one pit with its latitude and longitude swapped put pits 16 km apart within 2 pixels.
6. **A file that's cut inside its last cell isn't a gap,** though NOTES.md says that a file cut short is one. With
   0–40 1F RG 0.3, 40–60 4F FC 0.6, 60–100 1F RG 1 and 100–120 4F FC 1.5, the failure layer is 100–120. Cut that
   last `1.5` to `1`, and the upload gets 201 with 40–60. Only asking for a final line break would catch it, and
   that would refuse some whole files.
7. **One member can stop everyone's uploads.** With memory limited to 256 MiB, 5,257 pits of 1,000 layers made
   another member's small upload get 507. Reading, logging in and restarting still worked, and withdrawing pits
   cured it. They have to be withdrawn one at a time.

## 2027-01-07, at abbdaba

**I found no bug.** I looked where the review above didn't, again with the built server and no browser:

- **Forms.** A browser's empty file input, other clients' ways of writing a part, odd file names, one photo sent
  20 times, and bodies that were chunked, compressed, cut short or doubled. None lost a test or a photo silently.
- **Slow links.** A 3 MB upload that took 151 seconds was stored, and a slow 30 MB download came whole though its
  pit was withdrawn meanwhile. Four trickling 45 MB uploads, with 512 MiB of memory, held up another by 5 seconds.
- **Paging and repeats.** The list missed and repeated nothing while pits came and went and the server was killed
  between pages. I also tried idempotency keys, resumed downloads, cached photos, and a proxy's headers.
- **The map.** On 300 maps, in every hemisphere and up to a pole, each marker agreed with the grid's labels. With
  60,000 pits in the summary and an upload each second, 10 open pages each refreshed within 1 second, and 100
  within 19. No request failed, and no upload took over 0.1 seconds.
- **Stored data.** 300 pits from the first release (907b1ce) kept their values and files, could be filled in, and
  were still repeats. That release then refused to start on the new data, and left it whole. A limit on file size
  gave 507, and lost no acknowledged pit. A data folder that was moved while in use gave 503.

### For the owner to decide

I saw each of these. They're numbered on from the seven above.

8. **A thief's account can outlast the steps for a stolen office password.** README.md's step 3 is to disable any
   members whom the thief added, but nothing lists them: `GET /members` gets 405, and the log has `POST /members`
   without the name. After steps 1 and 2, the thief's member could still read the pits and upload one. Its name
   only shows once it uploads. Should the office be able to list the members?
9. **Disabling a member can't be undone,** even if a thief or a slip did it. No route enables them, and adding the
   name again gets 409. Under a new name, a form that they had already sent gets 201, and is a second pit.
10. **A session can end long before the 30 days that NOTES.md gives.** A member may have only 20, which is the
    server library's default, and neither README.md nor NOTES.md says so. After 20 quick logins under its name, an
    open map got 401, and so would go back to the login form. A script that logs in for each upload could do that.
    A map that was asked for between the logins kept its session.
11. **Sending the photos later counts a pit twice.** ann sends a pit without its photo, as she might on a weak
    signal, and then the same form with it. Both get 201, and the cell has 2 pits and 2 propagated, from one ECTP.
    And once the office has withdrawn a pit, a late retry of its form gets 201 and brings it back.
12. **A quote in a note gets a profile refused,** though README.md says that other columns are ignored. An unquoted
    `6" wind slab` gets 422 with its line, even in a file that's separated by tabs. A ditto mark (`"`) as the note
    of both 35–36 and 36–120 gets "no layer covers 36.0 to 120.0 cm", which doesn't point to the cause.
13. **A bad cursor gets the first page, with 200.** With the last character cut off `next`, or with `from=null`,
    `GET /pits` starts again, so a script that copies the pits could repeat them for ever. Should it get 400?
