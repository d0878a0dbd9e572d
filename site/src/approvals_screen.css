.applicant h2 { font-size: 1.05rem }
.applicant h2 a { color: inherit; text-decoration: none }
.applicant h2 a:hover { text-decoration: underline }
.applicant hgroup p { margin: 0 }
.applicant > .list { margin-top: 0.5rem }
.request { row-gap: 0.75rem }
.request q { display: block; font-style: italic }
.outcome { flex: 1.3 1 16rem; font-size: 0.93em }
.verdict { flex: 0 0 11.5rem; justify-content: end; margin-inline-start: auto; text-align: end }
