.sheep { --skin: #f1dfcc; --line: #5b4636; stroke-linecap: round; stroke-linejoin: round }
.face-black { --skin: #38322f; --line: #e5c9bd }
.face-brown { --skin: #99623c; --line: #35200f }
.face-speckled { --skin: #d9d2c8 }

.shadow { fill: rgb(30 18 5 / 0.28) }
.lamb .shadow { pointer-events: none }
.wool { fill: #f4ecdb; stroke: #bfae8e; stroke-width: 1.5 }
.lamb .wool { fill: #fffcf4; stroke-width: 1.2 }
.curls { fill: none; stroke: #d8caac; stroke-width: 2 }
.mark { fill: currentColor }
.straw { stroke: #c8921c; stroke-width: 2.2 }
.udder { fill: #efaaa4; stroke: #c9837e }
.legs { stroke: var(--skin); stroke-width: 7 }
.lamb .legs { stroke-width: 4 }
.skin { fill: var(--skin); stroke: rgb(50 30 15 / 0.45); stroke-width: 1.2 }
.inner-ear { stroke: #dd9c96; stroke-width: 3.5 }
.speckles { display: none; stroke: #4a403a; stroke-width: 3.5 }
.face-speckled .speckles { display: inline }
.eye-whites { stroke: #fffdf7; stroke-width: 7 }
.eyes { stroke: #221812; stroke-width: 4.4 }
.lids, .nose { fill: none; stroke: var(--line); stroke-width: 1.7 }
.lids { display: none }

.body, .head { transition: transform 0.5s }
.is-lying .body { transform: translateY(15px) scaleX(1.08) }
.is-lying :is(.legs, .udder, .eyes, .eye-whites), .is-licking :is(.eyes, .eye-whites) { display: none }
:is(.is-lying, .is-licking) .lids { display: inline }
:is(.is-licking, .is-grazing) .head { transform: translate(2px, 38px) rotate(18deg) }
.is-nudging .head { transform: translate(4px, 24px) rotate(-16deg) }
.is-sucking .head { transform: translate(-2px, -8px) rotate(-28deg) }

@media (prefers-reduced-motion: no-preference) {
  .is-lying .body { animation: breathe 2.2s ease-in-out infinite alternate }
  .is-licking .head { animation: lick 0.4s ease-in-out infinite alternate }
  .is-grazing .head { animation: lick 1.3s ease-in-out infinite alternate }
  .is-nudging .head { animation: nudge 1.4s ease-in-out infinite }
  .is-nudged .body { animation: stumble 1.4s ease-out infinite }
  .is-sucking .tail { animation: wag 0.13s linear infinite alternate }
  .is-bleating .head { animation: bleat 1.5s ease-in-out infinite }
  .is-skipping .body { animation: skip 3.2s ease-out var(--delay, 0s) infinite }
}

@keyframes breathe { to { transform: translateY(15px) scale(1.1, 1.04) } }
@keyframes lick { to { transform: translate(-2px, 44px) rotate(26deg) } }
@keyframes nudge { 20% { transform: translate(-8px, 44px) rotate(20deg) } }
@keyframes stumble { 15%, 70% { transform: none } 30% { transform: translate(-6px, 2px) rotate(-12deg) } }
@keyframes wag { from { transform: rotate(10deg) } to { transform: rotate(80deg) } }
@keyframes bleat { 20%, 40% { transform: translateY(-7px) rotate(-18deg) } }
@keyframes skip { 0%, 14%, 28% { transform: none } 7%, 21% { transform: translateY(-13px) rotate(-9deg) } }
