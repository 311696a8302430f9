svg { display: block; width: 100% }
.frame { box-shadow: 0 10px 40px #0009 }

figcaption {
  margin-top: .9rem;
  color: var(--dim);
  font-size: .95rem;
  font-style: italic;
  text-align: center;
}

b { color: var(--cream); font-weight: 400 }

.medium-1 .frame {
  padding: 1.1rem;
  border: 4px ridge #d9ab4e;
  background: linear-gradient(135deg, #a87a28, #f0d288 30%, #8d6420 60%, #e2bb62);
}

.medium-1 svg { filter: sepia(.3) saturate(1.15); outline: 3px solid #5a3d12 }

.medium-2 .frame {
  padding: 1.3rem;
  background: #d8cbb0;
  outline: 1px solid #7c6a48;
  outline-offset: -.65rem;
}

.medium-2 svg { border-radius: 1.5rem; filter: sepia(1) saturate(.8) contrast(1.1) }
.medium-3 .frame { padding: .9rem .9rem 2.8rem; background: #f6f4ee; rotate: -1.5deg }
.medium-3 svg { filter: saturate(1.35) contrast(.88) brightness(1.15) hue-rotate(-8deg) }

.medium-4 .frame {
  padding: .4rem;
  border: 1px solid #a8e6ff;
  border-radius: 1.2rem;
  box-shadow: 0 0 45px #5cc8ff66;
}

.medium-4 svg { border-radius: .9rem; filter: brightness(1.12) }
.medium-4 .sitter { filter: drop-shadow(0 0 2px #a8e6ff) }
