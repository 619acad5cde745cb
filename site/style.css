@import "stet/look";

@palette { color: #c8402f }

main { position: fixed; inset: 0; overflow: hidden; user-select: none; -webkit-user-select: none; }
canvas { display: block; width: 100%; height: 100%; touch-action: none; }

.coach {
  position: absolute;
  inset: auto 1rem 1.25rem;
  width: fit-content;
  margin: 0 auto;
  padding: 0.5rem 1.1rem;
  border-radius: 1.25rem;
  background: #2b2233d9;
  color: #fff8e7;
  font-weight: 600;
  text-align: center;
  pointer-events: none;
}
