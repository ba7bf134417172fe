// What a change to the private passages does to an interview.
part of interview

pub fn Interview.restrict(edit self, span: Span) {
  submissions = @submission_count()
  @recording.restrict(span)
  @doubts = spans.all_without(@doubts, [span])
  @settled = spans.all_without(@settled, [span])
  @credits = credits_without(@credits, span)
  @extra_submissions = submissions - @credits.size
}

// Each person's credit is merged, so that a cut adds one credit for them at most, however many
// times they sent that moment.
fn credits_without(credits: [Credit], span: Span) -> List<Credit> {
  var kept = List<Credit>()
  for by, own in grouped_by_name(credits) {
    parts = spans.all_without(own.map(credit => credit.span), [span])
    kept.append(parts.map(part => Credit { by, span: part }))
  }

  kept
}

// Private time has no credit, doubt or settled time, so what's permitted here becomes a gap.
pub fn Interview.permit(edit self, span: Span) { @recording.permit(span) }
