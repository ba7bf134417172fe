# Notes

## Open questions about the spec
- **Can a passage be made private later?** The spec has the archivist supply private passages with
  the interview. So they're fixed once it's added. To change them, remove the interview, which
  discards its transcript, and add it again.
- **Who reviews a disagreement?** The spec doesn't say. Here it's a volunteer who hasn't transcribed
  that moment, or any archivist. One review settles it, even against words that both neighbors wrote.
- **Is an interview finished while a doubt is open?** The spec only asks that every permitted second
  is covered. Here the doubts have to be reviewed as well.
- **What is a doubtful join?** Here it's one whose words differ, or one that overlaps too little for
  its words to be compared.

## Rules that must always hold
1. Nobody is asked to listen to a private passage, and no word is kept for one.
2. A word that two neighbors both wrote in their overlap appears once, and no word that I send is
   lost unless a reviewer overrules it.
3. A disagreement stays marked until it's reviewed.
4. An interview is finished only when every permitted moment is covered.
5. Work that's left undone is always offered again, and two people aren't given the same work at
   once, apart from the overlap.
6. I'm credited for just the time that I transcribed.
7. Once the server has said OK, my work is kept, and sending it again doesn't count it twice.
