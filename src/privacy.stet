// What a change to the private passages does to an interview.
part of interview

// Private time has no credit, doubt or settled time, so what's permitted here becomes a gap.
pub fn Interview.permit(edit self, span: Span) { @recording.permit(span) }
