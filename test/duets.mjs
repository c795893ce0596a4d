#!/usr/bin/env node
import { checkDuets } from "./support/duets_checks.mjs";
import { housePitch } from "./support/player.mjs";

await checkDuets(housePitch);
