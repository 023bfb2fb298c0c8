# Reviews

## 2027-01-07, at bcd3554

**I found no bug.** All of this was against the built server:

- **Answers.** 1,500 random pits, some filled in and some withdrawn, got the failure layer that a separate model
  of README.md's points gave. After a restart, the list, the map, the summary and 2,018 cell links agreed with
  that model under 120 filters.
- **Odd input.** `PATCH` bodies, dates, test codes, sites with markup, members' names and query strings, and CSV
  that was cut short, doubled, quoted, or in another encoding.
- **Callers.** A stranger, another member, a disabled member, another site's page and a replaced office account.
  One upload sent 32 times, 16 at once, stored one pit. Of eight different fills at once, one was kept.
- **Stored data.** A kill while busy lost none of 886 acknowledged pits, or their fills. A damaged photo gets 503,
  and the server won't start on a cut journal or on a folder that's in use. Data from the build before `PATCH`
  opens and can be filled in, and the data's folder may be a link.
- **Size.** A 50 MB upload took 0.5 seconds. With 8,000 pits of 1,000 layers and 100 tests, the slowest page took
  2.2 seconds. A repeat still gets 200 when its member's quota of files is full.

There was no browser, so I read the page's HTML and its event stream, and didn't see it drawn.

### For the owner to decide

These follow from gaps or rules that README.md and NOTES.md name. I saw each one, and each could hurt a user.
Layers are given as depths, hardness, grain type and size.

1. **A pit can be counted twice.** ann sends a pit with no aspect, and again with W. The office fills in W on the
   first, and that cell then has 2 pits and 2 propagated, from one ECTP. This is open question 2 in NOTES.md.
   Should such a fill get 409?
2. **A wrong fill can't be taken back.** The office fills in N, and ann sends her form again with the right
   aspect, S. She gets 201, and the summary counts the pit under both N and S until the first is withdrawn.
   Nothing shows that the N wasn't hers. Should the office be able to correct what was filled in?
3. **A marker can say that a test broke a layer that held.** With 0–35 1F RG 0.3, 35–36 F SH 4, 36–37 1F RG 0.3,
   37–39 4F FC 1, 39–120 P RG 0.5 and ECTP5@38, the facets broke. The map shows the hoar, in red, for "A test
   broke the likely layer". Should a near miss be marked as one?
4. **A pit that broke may not be red.** With 0–20, 20–40 and 40–41 all F PP 1, 41–100 1F RG 0.3, 100–120 F DH 4
   and CT11@30, the depth hoar wins by 6 points to 5. The marker is amber, like that of a pit where every test
   held. Should it show that the storm snow broke?
5. **A later pit hides an earlier one at the same place,** even if the earlier is red and the later isn't. Both
   have a row. And one pit with its latitude and longitude swapped put pits 16 km apart within 2 pixels.
6. **A file that's cut inside its last cell isn't a gap,** though NOTES.md says that a file cut short is one. With
   0–40 1F RG 0.3, 40–60 4F FC 0.6, 60–100 1F RG 1 and 100–120 4F FC 1.5, the failure layer is 100–120. Cut that
   last `1.5` to `1`, and the upload gets 201 with 40–60. Only asking for a final line break would catch it, and
   that would refuse some whole files.
7. **One member can stop everyone's uploads.** With memory limited to 256 MiB, 5,257 pits of 1,000 layers made
   another member's small upload get 507. Reading, logging in and restarting still worked, and withdrawing pits
   cured it. They have to be withdrawn one at a time.
