.title { fill: #e8eef4; font-size: 18px; font-weight: 700; text-anchor: middle }
.title tspan { fill: var(--steel); font-size: 16px; font-weight: 500 }

circle { fill: var(--idle) }
circle.live { fill: var(--air) }
