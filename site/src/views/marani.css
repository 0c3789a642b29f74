.marani { overflow: hidden; border-radius: 0.9rem; box-shadow: 0 0 0 1px var(--edge) }

.room {
  display: flex;
  flex-wrap: wrap;
  justify-content: space-between;
  gap: 0.5rem 1rem;
  padding: 0.6rem 1.1rem 0;
  background: linear-gradient(light-dark(#f3e6cf, #2f2621), light-dark(#e6d0ab, #3d3028));
}
.caption { flex: 1 1 17rem; padding-block: 0.5rem 0.9rem }
.jars { display: flex; flex-wrap: wrap }

.earth {
  display: flex;
  flex-wrap: wrap;
  color: #fbeedd;
  background:
    radial-gradient(circle at 20% 30%, #fff1 1.5px, transparent 2px) 0 0 / 47px 39px,
    radial-gradient(ellipse at 70% 60%, #0003 2.5px, transparent 3.5px) 0 0 / 71px 53px,
    linear-gradient(#5d3d29, #3d281c 55%, #2a1b14);
}
.bare { flex: 1; padding: 4rem 1rem; text-align: center }

.vessel {
  position: relative;
  display: flex;
  align-items: center;
  justify-content: space-between;
  gap: 0.4rem;
  width: auto;
  border-radius: 0;
  color: inherit;
  text-align: center;
  outline-offset: -3px;
}
.jars .vessel { flex-direction: column-reverse; width: 5.4rem; padding-top: 0.3rem }
@media (width < 32rem) { .jars .vessel { width: auto; min-width: 3.5rem } }

/* Each qvevri brings its own stretch of brick floor, so that every row has one when they wrap. */
.earth .vessel {
  flex: 1 1 auto;
  flex-direction: column;
  min-width: 6.2rem;
  padding: 4px 0.3rem 0.8rem;
  background: repeating-linear-gradient(90deg, #93553a 0 calc(25% - 2px), #5c3523 0 25%) 0 0 / 100% 11px no-repeat;
  outline-color: #fbeedd;
}
.marani .vessel:hover { background-color: #ffffff1a }

.label { display: grid; justify-items: center; max-width: 8rem; font-size: 0.78rem; line-height: 1.35; overflow-wrap: anywhere }
.label strong { font-family: var(--font-heading); font-size: 1.05rem }
.jars .label { font-size: 0.72rem }
.jars .label strong { font-size: 0.9rem }
.amount { opacity: 0.8; font-variant-numeric: tabular-nums }

.state { margin-top: 0.2rem; padding: 0.05rem 0.45rem; border-radius: 1rem; background: #9c80664d; font-size: 0.7rem; font-weight: 600; white-space: nowrap }
.state.full { background: #cfe6bd; color: #24451a }
.state.low { background: #c62f2a; color: #fff }
.state.unwashed { background: #f3cf73; color: #4d3500 }

/* A preview has a cold light, so that nobody takes it for the real cellar. */
.ahead .room { background: var(--ahead) }
.ahead .vessel:not(.changed) > :global(*) { opacity: 0.55 }

.change {
  position: absolute;
  top: 2.4rem;
  padding: 0.1rem 0.5rem;
  border-radius: 1rem;
  background: #fff;
  box-shadow: 0 2px 6px #0006;
  color: #17435a;
  font-size: 0.82rem;
  font-weight: 700;
}
.jars .change { top: auto; bottom: 0.5rem; left: 62%; padding-inline: 0.3rem; font-size: 0.72rem; white-space: nowrap }
