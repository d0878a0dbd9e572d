.steps { display: grid; grid-template-columns: repeat(auto-fit, minmax(14rem, 1fr)); gap: 1.25rem; padding: 0; list-style: none; counter-reset: step }
.steps li { display: grid; align-content: start; gap: 0.35rem; margin: 0 }
.steps li::before {
  content: counter(step); counter-increment: step; display: grid; place-items: center;
  width: 2rem; height: 2rem; margin-bottom: 0.35rem; border-radius: 50%; background: var(--dawn); color: #33210a; font-weight: 700;
}
