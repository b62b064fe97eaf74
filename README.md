# mixcores
A federated real-time scheduler for audio graphs, on simulated cores. Heavy mixes get cores of
their own, and light mixes share the rest.
